// What some rules say about a record, arranged so that it's quick to ask what else follows.

import big { Integer }

import ./any_record { AnyRecord }
import ./chains { Chains }
import ./equations { Equations }
import ./exact_sum { ExactSum }
import ./findings { Rule }
import ./forms { Form }

data Bounds { low: Int, high: Int }

// A long list of categories may hold for thousands of groups. So it's shared, and what's done for
// one group never goes through all of it.
pub type Categories = Frozen<Set<Text>>

pub type Facts {
  // The field's category is in each of these lists.
  categories: Map<Text, List<Categories>> = Map(),
  // A field that's here is known to be an integer.
  bounds: Map<Text, Bounds> = Map(),
  chains: Chains = Chains(),
  // For each field, the least that another can exceed it by, which may be negative.
  least_differences: Map<Text, Map<Text, Integer>> = Map(),
  equations: Equations = Equations(),
}

pub spec fn Facts.describe(self, record: AnyRecord) -> Bool {
  are_allowed(@categories, record)
    and are_within(@bounds, record)
    and @chains.describe(record)
    and have_least_differences(@least_differences, record)
    and @equations.describe(record)
}

spec fn are_allowed(categories: Map<Text, List<Categories>>, record: AnyRecord) -> Bool {
  every field, lists in categories {
    every allowed in lists { is_listed(record, field, allowed) }
  }
}

pub spec fn is_listed(record: AnyRecord, field: Str, allowed: Set<Text>) -> Bool {
  record.value(field) is :category(name) and allowed.has(name)
}

spec fn are_within(bounds: Map<Text, Bounds>, record: AnyRecord) -> Bool {
  every field, known in bounds {
    record.has_integer(field) and known.low <= record.number(field) <= known.high
  }
}

spec fn have_least_differences(
  least_differences: Map<Text, Map<Text, Integer>>,
  record: AnyRecord,
) -> Bool {
  every left, others in least_differences {
    every right, least in others { has_least_difference(record, left, right, least.value()) }
  }
}

spec fn has_least_difference(record: AnyRecord, left: Str, right: Str, least: Int) -> Bool {
  record.has_integer(left)
    and record.has_integer(right)
    and record.number(left) + least <= record.number(right)
}

pub fn Facts.new() -> Facts {
  claim every record: AnyRecord { result.describe(record) }

  Facts {}
}

pub fn Facts.assume(edit self, rule: Rule) {
  claim every record: AnyRecord {
    if (old self).describe(record) and record.obeys(rule) { @describe(record) }
  }

  match rule {
    :one_of(field, allowed) => @assume_listed(field, Frozen.of(allowed))
    :range(field, low, high) => {
      @narrow(field, low, high)
      if low == high { @equations.add(Form.of_field(1, field, -i128(low))) }
    }
    :ordering(left, right, is_strict) => @chains.add(left, right, is_strict)
    :linear(terms, constant) => {
      for term in terms {
        invariant every record: AnyRecord {
          if (old self).describe(record) and record.obeys(rule) { @describe(record) }
        }

        @narrow(term.field, Int.min_value(), Int.max_value())
      }

      @equations.add(Form.of_equation(terms, constant))
    }
    :gap(field, base, low, high) => {
      @assume_least_difference(base, field, low)
      @assume_least_difference(field, base, high.neg())
    }
  }
}

pub fn Facts.assume_listed(edit self, field: Str, allowed: Categories) {
  claim every record: AnyRecord {
    if (old self).describe(record) and is_listed(record, field, allowed) { @describe(record) }
  }

  @categories.get_or_insert(field, []).push(allowed)
}

fn Facts.assume_least_difference(edit self, left: Str, right: Str, least: Integer) {
  claim every record: AnyRecord {
    if (old self).describe(record) and has_least_difference(record, left, right, least.value()) {
      @describe(record)
    }
  }

  edit known = @least_differences.get_or_insert(left, Map()).get_or_insert(right, least)
  if least.compare(known) > 0 { known = least }
}

fn Facts.narrow(edit self, field: Str, low: Int, high: Int) {
  claim every record: AnyRecord {
    if (old self).describe(record)
        and record.has_integer(field)
        and low <= record.number(field) <= high {
      @describe(record)
    }
  }

  edit known = @bounds.get_or_insert(field, Bounds { low, high })
  known = Bounds { low: max(known.low, low), high: min(known.high, high) }
}

// True only if the rule follows from the facts. It may be false of a rule that follows subtly.
pub fn Facts.imply(self, rule: Rule) -> Bool {
  claim every record: AnyRecord {
    if result and @describe(record) { record.obeys(rule) }
  }

  match rule {
    :one_of(field, allowed) => @leave_only(field, allowed)
    // Between integers, a <= b is the same as b - a + 1 > 0.
    :range(field, low, high) => @bounds.has(field)
      and @make_positive(Form.of_field(1, field, 1 - i128(low)))
      and @make_positive(Form.of_field(-1, field, 1 + i128(high)))
    :ordering(left, right, is_strict) => @chains.imply(left, right, is_strict)
      or @imply_least_difference(left, right, Integer.from_int(Int(is_strict)))
    :linear(terms, constant) => terms.all(term => @bounds.has(term.field))
      and @equations.cancel(Form.of_equation(terms, constant))
    :gap(field, base, low, high) =>
      @imply_least_difference(base, field, low) and @imply_least_difference(field, base, high.neg())
  }
}

// Several lists may have little in common though each is long, but it takes too long to find out.
const max_list_ratio = 64

// Whether each category that's in all of the field's lists is allowed.
fn Facts.leave_only(self, field: Str, allowed: Set<Text>) -> Bool {
  claim every record: AnyRecord {
    if result and @describe(record) { is_listed(record, field, allowed) }
  }

  lists = @categories.get(field) else return false
  shortest = lists.min_by(list => list.size) else return false
  shortest.size <= max_list_ratio * allowed.size
    and shortest.all(name => allowed.has(name) or lists.any(list => not list.has(name)))
}

// Whether right - left has to be at least this much.
fn Facts.imply_least_difference(self, left: Str, right: Str, least: Integer) -> Bool {
  claim every record: AnyRecord {
    if result and @describe(record) { has_least_difference(record, left, right, least.value()) }
  }

  if @least_differences.get(left)?.get(right) is some(known) and known.compare(least) >= 0 {
    return true
  }

  @bounds.has(left)
    and @bounds.has(right)
    and @make_positive(Form.of_difference(right, left, least.neg().add_int(1)))
}

// Tries the bounds on the form as it is, after using all of the equations, and after using just
// one. The last is what shows that net <= total, given total = net + tax and 0 <= tax.
fn Facts.make_positive(self, form: Form) -> Bool {
  claim every record: AnyRecord {
    if result and @describe(record) { form.at(record) > 0 }
  }

  if @bound_above_zero(form) or @bound_above_zero(@equations.reduce(form)) { return true }

  for zero in @equations.stated {
    for term in form.terms {
      if form.eliminate(term.field, zero) is some(other) and @bound_above_zero(other) {
        return true
      }
    }
  }

  false
}

// Whether the form is positive even with each field at its least favorable bound.
fn Facts.bound_above_zero(self, form: Form) -> Bool {
  claim every record: AnyRecord {
    if result and @describe(record) { form.at(record) > 0 }
  }

  var least = ExactSum()
  for done, term in form.terms {
    invariant every record: AnyRecord {
      if @describe(record) { least.value() <= record.total(form.terms[..done]) }
    }

    known = @bounds.get(term.field) else return false
    least.add_big_product(
      term.coefficient,
      if term.coefficient.sign() > 0 { known.low } else { known.high },
    )
  }

  least.total().add(form.constant).sign() > 0
}
