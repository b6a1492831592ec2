// Checks many records against the same findings.

import miner { Finding, Options, Rule, Value }

import ./rows { Row, cell, everywhere, labeled, mine_rows, when }

// Returns how often the accessor is called to check these records, none of which may be flagged.
fn reads_to_pass(findings: [Finding], records: [Row]) -> Int {
  var reads = 0
  for record in records {
    broken = miner.violations(findings, record, (row, field) => {
      reads += 1
      cell(row, field)
    })

    expect broken.is_empty()
  }

  reads
}

// Vendor "Vn" has twenty amounts, from 1000n up.
fn invoices() -> List<Row> {
  List.filled_by(200_000, at => labeled("V{at / 20}", [1000 * (at / 20) + at % 20]))
}

test "an invoice isn't read again for each of 10,000 vendors" {
  samples = invoices()
  findings = mine_rows(samples, Options {}).findings
  expect findings.size == 10_001
  expect reads_to_pass(findings, samples[..20]) <= 4 * 20
}

// With so few fields and categories, findings often share a condition or its field.
type Field = a | b | c | d
type Label = x | y | z
type Few = Int where 0 <= it <= 3

data Draft { condition: (Field, Label)?, left: Field, right: Field, low: Few }

fn Draft.finding(self) -> Finding {
  rule: Rule = if @left == @right {
    :range(@left.name, @low, @low + 1)
  } else {
    :ordering(@left.name, @right.name, @low == 0)
  }

  if @condition is some((field, label)) {
    when(field.name, label.name, rule)
  } else {
    everywhere(rule)
  }
}

type Cell = label(Label) | number(Few)

fn Cell.value(self) -> Value {
  match self {
    :label(label) => :category(label.name)
    :number(n) => :integer(n)
  }
}

// A field that's in a condition may be read once, and a finding that applies may read its own.
test "findings about other categories add nothing to a record's reads" (
  drafts: List<Draft>,
  cells: [Cell; 4],
) {
  record = cells.map(one => one.value())
  findings = drafts.map(draft => draft.finding()).filter(one => one.check(record, cell) != :broken)
  condition_fields = Set.of(findings.filter_map(finding => finding.condition?.field))
  applying = findings.count(finding => finding.check(record, cell) == :holds)
  expect reads_to_pass(findings, [record]) <= condition_fields.size + 3 * applying
}
