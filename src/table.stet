// The samples' values, read once and kept by column. A row is a sample's position.

import ./findings { Finding, Value }

pub type Column = integers(List<Int>) | categories(List<Text>)

// The columns are in the order that their fields were first named.
pub type Table { pub readonly size: Size, pub readonly columns: Map<Text, Column> }

// The accessor returned integers for this field in some samples, and categories in others.
pub data MixedField { field: Text }

pub MixedField is Shown {
  fn text(self) -> Text { "the field {@field} has both integers and categories" }
}

// This goes a field at a time, so which MixedField is reported doesn't depend on the samples'
// order.
pub fn Table.read<Record, E>(
  samples: [Record],
  fields: [Str],
  accessor: fn(Record, Str) -> Value fails E,
) -> Table fails E | MixedField {
  var columns = Map<Text, Column>()
  for field in fields {
    if not columns.has(field) { columns[field] = read_column(samples, field, accessor) }
  }

  Table { size: samples.size, columns }
}

fn read_column<Record, E>(
  samples: [Record],
  field: Str,
  accessor: fn(Record, Str) -> Value fails E,
) -> Column fails E | MixedField {
  var integers = List<Int>(), categories = List<Text>()
  for sample in samples {
    match accessor(sample, field) {
      :integer(n) => integers.push(n)
      :category(name) => categories.push(name)
    }
  }

  if categories.is_empty() { return :integers(integers) }
  if integers.is_empty() { return :categories(categories) }
  fail MixedField { field }
}

pub fn Table.value(self, row: Size, field: Str) -> Value {
  match @columns[field] {
    :integers(values) => :integer(values[row])
    :categories(values) => :category(values[row])
  }
}

// Whether every sample passes the finding, and its support is right.
pub fn Table.confirms(self, finding: Finding) -> Bool {
  for row in 0..@size {
    if finding.check(row, (at, field) => @value(at, field)) != :holds { return false }
  }

  finding.support == @size
}
