// The records that the tests share. A row's fields are named a, b, c and so on.

import big { Integer }
import miner { Condition, Finding, Report, Rule, Term, Value }

pub type Row = List<Value>

pub fn field_name(column: Int) -> Text { "{Char(u8('a' + column))}" }

pub fn column_of(field: Str) -> Int { field[0] - 'a' }

pub fn cell(row: Row, field: Str) -> Value { row[column_of(field)] }

pub fn number(row: Row, field: Str) -> Int {
  :integer(n) = cell(row, field) else panic("{field} is a field of integers")
  n
}

pub fn row_of(numbers: [Int]) -> Row { numbers.map(n => Value.integer(n)) }

// A row whose first field is a category.
pub fn labeled(label: Str, numbers: [Int]) -> Row { labeled_by([label], numbers) }

// A row that starts with several categories.
pub fn labeled_by(labels: [Str], numbers: [Int] = []) -> Row {
  labels.map(label => Value.category(label)) + row_of(numbers)
}

pub fn everywhere(rule: Rule) -> Finding { Finding { rule, support: 1 } }

pub fn when(field: Str, category: Str, rule: Rule) -> Finding {
  Finding { condition: Condition { field, category }, rule, support: 1 }
}

pub fn linear(terms: [(Int, Str)], constant: Int) -> Rule {
  :linear(
    terms.map(((coefficient, field)) => Term { coefficient: Integer.from_int(coefficient), field }),
    Integer.from_int(constant),
  )
}

pub fn gap(field: Str, base: Str, low: i128, high: i128) -> Rule {
  :gap(field, base, Integer.from_i128(low), Integer.from_i128(high))
}

pub data NotANumber {}

// An accessor that can fail, for records that are just text.
pub fn parsed(text: Str, _field: Str) -> Value { :integer(text.to_int() else fail NotANumber {}) }

pub fn lines(findings: [Finding]) -> List<Text> { findings.map(finding => "{finding}") }

// Each finding as it reads, without its support.
pub fn statements(report: Report) -> List<Text> {
  report.findings.map(finding => "{"{finding}".cut_last('(').0.trim_end()}")
}

// The category that a finding puts all of its samples in, if it does.
pub fn container_of(finding: Finding) -> Condition? {
  :one_of(field, categories) = finding.rule else return none
  if categories.size == 1 { Condition { field, category: categories.key_at(0) } } else { none }
}
