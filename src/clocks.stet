// Which fields move on together, as an invoice's dates do.

import ./exact_sum { ExactSum }
import ./findings { Rule, Term }
import ./moves { is_balanced, weight_of }
import ./table { Table }
import ./wording { name_text }

pub type ClockFault = unknown_field | on_two_clocks | holds_categories

// A clock names a field that can't be on it.
pub data BadClock { field: Text, fault: ClockFault }

pub BadClock is Shown {
  fn text(self) -> Text {
    complaint = match @fault {
      :unknown_field => "is on a clock, but isn't among the fields"
      :on_two_clocks => "is on more than one clock"
      :holds_categories => "is on a clock, but holds only categories"
    }

    "the field {name_text(@field)} {complaint}"
  }
}

// A position in the caller's list of clocks. Their order mustn't matter, so never sort by it.
pub type ClockId = Size

pub type Clocks { by_field: Map<Text, ClockId> }

pub spec fn Clocks.are(self, lists: [List<Text>]) -> Bool {
  every clock, names in lists { @has_just(clock, names) }
}

spec fn Clocks.has_just(self, clock: Int, names: [Text]) -> Bool {
  every field: Text {
    names.has(field) == (@by_field.get(field) is some(own) and own == clock)
  }
}

// Which fault is reported doesn't depend on the order of the clocks, or of the names in one.
pub fn Clocks.new(lists: [List<Text>], fields: [Str]) -> Clocks fails BadClock {
  claim if succeeds { result.are(lists) }

  var by_field = Map<Text, ClockId>(), on_two = Set<Text>()
  for clock, names in lists {
    invariant every field, own in by_field { own < clock and lists[own].has(field) }
    invariant every field in on_two { by_field.has(field) }
    invariant every earlier in 0..clock { are_placed(lists[earlier], earlier, by_field, on_two) }

    for done, name in names {
      invariant every field, own in by_field { own <= clock and lists[own].has(field) }
      invariant every field in on_two { by_field.has(field) }
      invariant every earlier in 0..clock { are_placed(lists[earlier], earlier, by_field, on_two) }
      invariant are_placed(names[..done], clock, by_field, on_two)

      if by_field.get_or_insert(name, clock) != clock { on_two.add(name) }
    }
  }

  known = Set<Text>.of(fields.map(field => "{field}"))
  if by_field.keys().filter(name => not known.has(name)).min() is some(field) {
    fail BadClock { field, fault: :unknown_field }
  }

  if fields.first_where(name => on_two.has(name)) is some(field) {
    fail BadClock { field, fault: :on_two_clocks }
  }

  Clocks { by_field }
}

spec fn are_placed(
  names: [Text],
  clock: Int,
  by_field: Map<Text, ClockId>,
  on_two: Set<Text>,
) -> Bool {
  every name in names {
    by_field.get(name) is some(own) and (own == clock or on_two.has(name))
  }
}

// The clock that a field is on, if any.
pub fn Clocks.of(self, field: Str) -> ClockId? { @by_field.get(field) }

pub fn Clocks.refuse_categories(self, table: Table) fails BadClock {
  for field, column in table.columns {
    if column is :categories(_) and @by_field.has(field) {
      fail BadClock { field, fault: :holds_categories }
    }
  }
}

// Whether no move can affect the rule.
pub fn Clocks.allow(self, rule: Rule) -> Bool {
  claim every clock: ClockId, names: List<Text> {
    if result and @has_just(clock, names) { is_balanced(rule, names) }
  }

  match rule {
    :one_of(..) => true
    :range(field, _, _) => @of(field) is none
    :ordering(a, b, _) | :gap(a, b, _, _) => @of(a) == @of(b)
    :linear(terms, _) => terms.all(term => if @of(term.field) is some(clock) {
      @cancels_out(clock, terms)
    } else {
      true
    })
  }
}

// Whether the coefficients of the clock's fields add up to 0.
fn Clocks.cancels_out(self, clock: ClockId, terms: [Term]) -> Bool {
  claim every names: List<Text> {
    if @has_just(clock, names) { result == (weight_of(names, terms) == 0) }
  }

  var sum = ExactSum()
  for done, term in terms {
    invariant every names: List<Text> {
      if @has_just(clock, names) { sum.value() == weight_of(names, terms[..done]) }
    }

    if @of(term.field) == clock { sum.add_big_product(term.coefficient, 1) }
  }

  sum.total().is_zero()
}
