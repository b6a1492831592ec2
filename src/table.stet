// The samples' values, read once and kept by column. A row is a sample's position.

import ./findings { Condition, Finding, Value }

pub type Column = integers(List<Int>) | categories(List<Text>)

// The columns are in the order that their fields were first named.
pub type Table { pub readonly size: Size, pub readonly columns: Map<Text, Column> }

// The accessor returned integers for this field in some samples, and categories in others.
pub data MixedField { field: Text }

pub MixedField is Shown {
  fn text(self) -> Text { "the field {@field} has both integers and categories" }
}

// This goes a field at a time, so which MixedField is reported doesn't depend on the samples'
// order.
pub fn Table.read<Record, E>(
  samples: [Record],
  fields: [Str],
  accessor: fn(Record, Str) -> Value fails E,
) -> Table fails E | MixedField {
  var columns = Map<Text, Column>()
  for field in fields {
    if not columns.has(field) { columns[field] = read_column(samples, field, accessor) }
  }

  Table { size: samples.size, columns }
}

fn read_column<Record, E>(
  samples: [Record],
  field: Str,
  accessor: fn(Record, Str) -> Value fails E,
) -> Column fails E | MixedField {
  var integers = List<Int>(), categories = List<Text>()
  for sample in samples {
    match accessor(sample, field) {
      :integer(n) => integers.push(n)
      :category(name) => categories.push(name)
    }
  }

  if categories.is_empty() { return :integers(integers) }
  if integers.is_empty() { return :categories(categories) }
  fail MixedField { field }
}

pub fn Table.value(self, row: Size, field: Str) -> Value {
  match @columns[field] {
    :integers(values) => :integer(values[row])
    :categories(values) => :category(values[row])
  }
}

// The rows that meet each condition. Every row meets `none`.
pub type Groups = Map<Condition?, List<Size>>

// Returns the groups that have enough rows, with the largest first. Ties go by the order of the
// fields and then by category, so that the samples' order plays no part.
pub fn Table.groups(self, min_support: Int) -> Groups {
  all_rows = List.filled_by(@size, row => Size(row))
  var groups = List<(Condition?, List<Size>)>()
  if @size >= min_support { groups.push((none, all_rows)) }

  for field, column in @columns {
    :categories(values) = column else continue
    by_category = all_rows.group_by(row => values[row])
    for category in by_category.keys().sorted() {
      rows = by_category[category]
      if rows.size >= min_support { groups.push((Condition { field, category }, rows)) }
    }
  }

  groups.sort_by_int(((_, rows)) => -rows.size)
  Map.of_pairs(groups)
}

// Whether the finding's support is the size of its group, and each row there passes it.
pub fn Table.confirms(self, groups: Groups, finding: Finding) -> Bool {
  rows = groups.get(finding.condition) else return false
  finding.support == rows.size
    and rows.all(row => finding.rule.holds(row, (at, field) => @value(at, field)))
}
