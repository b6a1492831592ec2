// The samples' values, read once and kept by column. A row is a sample's position.

import ./findings { Condition, Finding, Rule, Value, applies }
import ./wording { name_text }

pub type Column = integers(List<Int>) | categories(List<Text>)

// The columns are in the order that their fields were first named.
pub type Table { pub readonly size: Size, pub readonly columns: Map<Text, Column> }
  claim every _, column in @columns { column.size() == @size }

// The accessor returned integers for this field in some samples, and categories in others.
pub data MixedField { field: Text }

pub MixedField is Shown {
  fn text(self) -> Text {
    "the field {name_text(@field)} has both integers and categories"
  }
}

// This goes a field at a time, so which MixedField is reported doesn't depend on the samples'
// order.
pub fn Table.read<Record, E>(
  samples: [Record],
  fields: [Str],
  accessor: fn(Record, Str) -> Value fails E,
) -> Table fails E | MixedField {
  claim if succeeds {
    result.size == samples.size and every field, column in result.columns {
      column.size() == samples.size and every row, sample in samples {
        accessor(sample, field) returns value and value == column.at(row)
      }
    }
  }

  var columns = Map<Text, Column>()
  for field in fields {
    invariant every name, column in columns {
      column.size() == samples.size and every row, sample in samples {
        accessor(sample, name) returns value and value == column.at(row)
      }
    }

    if not columns.has(field) { columns[field] = read_column(samples, field, accessor) }
  }

  Table { size: samples.size, columns }
}

fn read_column<Record, E>(
  samples: [Record],
  field: Str,
  accessor: fn(Record, Str) -> Value fails E,
) -> Column fails E | MixedField {
  claim if succeeds {
    result.size() == samples.size and every row, sample in samples {
      accessor(sample, field) returns value and value == result.at(row)
    }
  }

  var integers = List<Int>(), categories = List<Text>()
  for done, sample in samples {
    // As long as the field has had only one kind of value, that kind's list has them all.
    invariant integers.size + categories.size == done
    invariant if categories.is_empty() {
      every row in 0..done {
        accessor(samples[row], field) returns value and value == :integer(integers[row])
      }
    }

    // The same goes for a field of categories.
    invariant if integers.is_empty() {
      every row in 0..done {
        accessor(samples[row], field) returns value and value == :category(categories[row])
      }
    }

    match accessor(sample, field) {
      :integer(n) => integers.push(n)
      :category(name) => categories.push(name)
    }
  }

  if categories.is_empty() { return :integers(integers) }
  if integers.is_empty() { return :categories(categories) }
  fail MixedField { field }
}

data NoSuchCell {}

fn Table.value(self, row: Size, field: Str) -> Value fails NoSuchCell {
  claim if succeeds { @columns.has(field) and result == @cell(row, field) }

  column = @columns.get(field) else fail NoSuchCell {}
  match column {
    :integers(values) => :integer(values.get(row) else fail NoSuchCell {})
    :categories(values) => :category(values.get(row) else fail NoSuchCell {})
  }
}

// The rows that meet each condition. Every row meets `none`.
pub type Groups = Map<Condition?, List<Size>>

// Returns the groups that have enough rows, with the largest first. Ties go by the order of the
// fields and then by category, so that the samples' order plays no part.
pub fn Table.groups(self, min_support: Int) -> Groups {
  claim every condition, rows in result { rows.size >= min_support and @is_group(condition, rows) }

  // A category with every row would only repeat the search of them all, at the others' expense.
  claim every condition, rows in result { condition is none or rows.size < @size }

  all_rows = List.filled_by(@size, row => Size(row))
  var groups = List<(Condition?, List<Size>)>()
  if @size >= min_support { groups.push((none, all_rows)) }

  for field, column in @columns {
    invariant every group in groups { group.1.size >= min_support and @is_group(group.0, group.1) }

    :categories(values) = column else continue
    by_category = all_rows.group_by(row => values[row])
    for category in by_category.keys().sorted() {
      invariant every group in groups {
        group.1.size >= min_support and @is_group(group.0, group.1)
      }

      rows = by_category[category]
      prove all_rows == range_list(0, @size)
      prove rows == all_rows.filter(row => values[row] == category)
      prove @is_group(Condition { field, category }, rows)
      if min_support <= rows.size < @size { groups.push((Condition { field, category }, rows)) }
    }
  }

  groups.sort_by_int(((_, rows)) => -rows.size)
  prove every group in groups { group.1.size >= min_support and @is_group(group.0, group.1) }
  Map.of_pairs(groups)
}

// Whether the finding's support is the size of its group, and each row there passes it.
pub fn Table.confirms(self, groups: Groups, finding: Finding) -> Bool {
  proved require every condition, rows in groups { rows.size > 0 and @is_group(condition, rows) }
  claim if result {
    groups.get(finding.condition) is some(rows) and finding.support == rows.size
  }

  claim if result { @bears_out(finding) }

  rows = groups.get(finding.condition) else return false
  prove @is_group(finding.condition, rows)
  prove every row in 0..@size {
    if applies(finding.condition, field => @cell(row, field)) { rows.has(row) }
  }

  finding.support == rows.size and rows.all(row => @obeys(row, finding.rule))
}

fn Table.obeys(self, row: Size, rule: Rule) -> Bool {
  claim if result {
    every field in rule.fields() { @columns.has(field) }
  }

  claim if result { rule.is_true_of(field => @cell(row, field)) }

  rule.holds(row, (at, field) => @value(at, field)) catch NoSuchCell(_) { false }
}

// The claims above are written in terms of these definitions. No claim relies on what they give for
// a row or a field that the table lacks.

pub spec fn Column.size(self) -> Int {
  match self {
    :integers(values) => values.size
    :categories(values) => values.size
  }
}

pub spec fn Column.at(self, row: Int) -> Value {
  match self {
    :integers(values) if 0 <= row < values.size => :integer(values[row])
    :categories(values) if 0 <= row < values.size => :category(values[row])
    else => :integer(0)
  }
}

pub spec fn Table.cell(self, row: Int, field: Str) -> Value {
  if @columns.get(field) is some(column) { column.at(row) } else { :integer(0) }
}

pub spec fn Table.has_rows(self, rows: [Size]) -> Bool {
  rows.size > 0 and every row in rows { row < @size }
}

pub spec fn Table.is_group(self, condition: Condition?, rows: [Size]) -> Bool {
  (if condition is some(given) { @columns.has(given.field) } else { true })
    and rows == range_list(0, @size).filter(row => applies(condition, field => @cell(row, field)))
}

pub spec fn Table.bears_out(self, finding: Finding) -> Bool {
  (if finding.condition is some(given) { @columns.has(given.field) } else { true })
    and (every field in finding.rule.fields() { @columns.has(field) })
    and (every row in 0..@size { finding.is_passed_by(field => @cell(row, field)) })
    and finding.support
      == range_list(0, @size).count(row => applies(finding.condition, field => @cell(row, field)))
}
