// Which fields move on together, as an invoice's dates do.

import ./table { Table }
import ./wording { name_text }

pub type ClockFault = unknown_field | on_two_clocks | holds_categories

// A clock names a field that can't be on it.
pub data BadClock { field: Text, fault: ClockFault }

pub BadClock is Shown {
  fn text(self) -> Text {
    complaint = match @fault {
      :unknown_field => "is on a clock, but isn't among the fields"
      :on_two_clocks => "is on more than one clock"
      :holds_categories => "is on a clock, but holds only categories"
    }

    "the field {name_text(@field)} {complaint}"
  }
}

// A position in the caller's list of clocks. Their order mustn't matter, so never sort by it.
pub type ClockId = Size

pub type Clocks { by_field: Map<Text, ClockId> }

// Which fault is reported doesn't depend on the order of the clocks, or of the names in one.
pub fn Clocks.new(lists: [List<Text>], fields: [Str]) -> Clocks fails BadClock {
  var by_field = Map<Text, ClockId>(), on_two = Set<Text>()
  for clock, names in lists {
    for name in names {
      if by_field.get_or_insert(name, clock) != clock { on_two.add(name) }
    }
  }

  known = Set<Text>.of(fields.map(field => "{field}"))
  if by_field.keys().filter(name => not known.has(name)).min() is some(field) {
    fail BadClock { field, fault: :unknown_field }
  }

  if fields.first_where(name => on_two.has(name)) is some(field) {
    fail BadClock { field, fault: :on_two_clocks }
  }

  Clocks { by_field }
}

// The clock that a field is on, if any.
pub fn Clocks.of(self, field: Str) -> ClockId? { @by_field.get(field) }

pub fn Clocks.refuse_categories(self, table: Table) fails BadClock {
  for field, column in table.columns {
    if column is :categories(_) and @by_field.has(field) {
      fail BadClock { field, fault: :holds_categories }
    }
  }
}
