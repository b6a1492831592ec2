// What some rules say about a record, arranged so that it's quick to ask what else follows.

import ./findings { Rule }

data Bounds { low: Int, high: Int }

pub type Facts {
  categories: Map<Text, Set<Text>> = Map(),
  // A field that's here is known to be an integer.
  bounds: Map<Text, Bounds> = Map(),
  // For each field, the fields that are at least as large, and whether they're strictly larger.
  larger: Map<Text, Map<Text, Bool>> = Map(),
}

pub fn Facts.new() -> Facts { Facts {} }

pub fn Facts.assume(edit self, rule: Rule) {
  match rule {
    :one_of(field, allowed) => {
      @categories[field] = if @categories.get(field) is some(known) {
        known.intersection(allowed)
      } else {
        allowed
      }
    }
    :range(field, low, high) => @narrow(field, low, high)
    :ordering(left, right, is_strict) => {
      edit known_strict = @larger.get_or_insert(left, Map()).get_or_insert(right, false)
      known_strict = known_strict or is_strict
    }
    :linear(..) => {}
  }
}

fn Facts.narrow(edit self, field: Str, low: Int, high: Int) {
  edit known = @bounds.get_or_insert(field, Bounds { low, high })
  known = Bounds { low: max(known.low, low), high: min(known.high, high) }
}

// True only if the rule follows from the facts. It may be false of a rule that follows subtly.
pub fn Facts.imply(self, rule: Rule) -> Bool {
  match rule {
    :one_of(field, allowed) => @categories.get(field) is some(known) and allowed.has_all(known)
    :range(field, low, high) =>
      @bounds.get(field) is some(known) and low <= known.low and known.high <= high
    :ordering(left, right, is_strict) =>
      @have_chain(left, right, is_strict) or @keep_apart(left, right, is_strict)
    :linear(..) => false
  }
}

// Looks for a chain of one or two orderings. That's enough for longer chains too, as long as short
// steps come first and the orderings that they imply are assumed as well.
fn Facts.have_chain(self, left: Str, right: Str, must_be_strict: Bool) -> Bool {
  above_left = @larger.get(left) else return false
  if above_left.get(right) is some(is_strict) and (is_strict or not must_be_strict) { return true }

  above_left.any(
    (middle, is_first_strict) => @larger.get(middle) is some(above_middle)
      and above_middle.get(right) is some(is_second_strict)
      and (is_first_strict or is_second_strict or not must_be_strict)
  )
}

fn Facts.keep_apart(self, left: Str, right: Str, must_be_strict: Bool) -> Bool {
  below = @bounds.get(left) else return false
  above = @bounds.get(right) else return false
  below.high < above.low or (below.high == above.low and not must_be_strict)
}
