// Checks many records against the same findings.

import miner { Checker, Finding, Options, Rule, Value }
import random

import ./rows { Row, cell, column_of, everywhere, labeled, labeled_by, lines, row_of, when }
import ./sheets { lettered }
import ./tables { nearly_a_sample, trial_for }

// Returns how often the accessor is called to check these records, none of which may be flagged.
fn reads_to_pass(findings: [Finding], records: [Row]) -> Int {
  checker = Checker(findings)
  var reads = 0
  for record in records {
    broken = checker.violations(record, (row, field) => {
      reads += 1
      cell(row, field)
    })

    expect broken.is_empty()
  }

  reads
}

// Vendor "Vn" has twenty amounts, from 1000n up.
fn invoices() -> List<Row> {
  List.filled_by(200_000, at => labeled("V{at / 20}", [1000 * (at / 20) + at % 20]))
}

test "an invoice isn't read again for each of 10,000 vendors" {
  samples = invoices()
  findings = lettered(samples).mine().findings
  expect findings.size == 10_001
  expect reads_to_pass(findings, samples) <= 4 * samples.size

  checker = Checker(findings)
  own_range = `when a is "V7": 7000 <= b <= 7019 (20 samples)`
  expect lines(checker.violations(labeled("V7", [7020]), cell)) == [own_range]
  expect lines(checker.violations(labeled("V7", [-1]), cell))
    == ["0 <= b <= 9999019 (200,000 samples)", own_range]

  expect checker.violations(labeled("new", [5]), cell).is_empty()
  expect checker.violations(row_of([7, 5]), cell).is_empty()
}

test "broken findings come in the order that they were given, repeats included" {
  findings: List<Finding> = [
    when("a", "export", :range("c", 0, 0)),
    everywhere(:range("c", 0, 10)),
    when("b", "north", :range("c", 1, 5)),
    when("a", "export", :range("c", 0, 0)),
    when("a", "domestic", :range("c", 1, 10)),
  ]

  export_row = labeled_by(["export", "north"], [20])
  domestic_row = labeled_by(["domestic", "south"], [0])
  expect Checker(findings).violations(export_row, cell) == findings[..4]
  expect Checker(findings).violations(domestic_row, cell) == findings[4..]
  expect Checker([]).violations(export_row, cell).is_empty()
}

data Unreadable { field: Text }

fn only_kind(kind: Str, field: Str) -> Value {
  if field == "kind" { :category(kind) } else { fail Unreadable { field } }
}

test "an accessor's failure is passed on, if a finding that applies needs that field" {
  checker = Checker([when("kind", "export", :range("tax", 0, 0))])
  expect checker.violations("domestic", only_kind).is_empty()
  expect checker.violations("export", only_kind) fails Unreadable { field: "tax" }
}

test "a later condition's field isn't read ahead of an earlier failure" {
  checker = Checker([
    when("kind", "export", :range("tax", 0, 0)),
    when("region", "north", :range("net", 0, 0)),
  ])

  expect checker.violations("export", only_kind) fails Unreadable { field: "tax" }
  expect checker.violations("domestic", only_kind) fails Unreadable { field: "region" }
}

// With so few fields and categories, findings often share a condition or its field.
type Field = a | b | c | d
type Label = x | y | z
type Few = Int where 0 <= it <= 3

data Draft { condition: (Field, Label)?, left: Field, right: Field, low: Few }

fn Draft.finding(self) -> Finding {
  rule: Rule = if @left == @right {
    :range(@left.name, @low, @low + 1)
  } else {
    :ordering(@left.name, @right.name, @low == 0)
  }

  if @condition is some((field, label)) {
    when(field.name, label.name, rule)
  } else {
    everywhere(rule)
  }
}

type Cell = label(Label) | number(Few)

fn Cell.value(self) -> Value {
  match self {
    :label(label) => :category(label.name)
    :number(n) => :integer(n)
  }
}

// A field that's in a condition may be read once, and a finding that applies may read its own.
test "findings about other categories add nothing to a record's reads" (
  drafts: List<Draft>,
  cells: [Cell; 4],
) {
  record = cells.map(one => one.value())
  findings = drafts.map(draft => draft.finding()).filter(one => one.check(record, cell) != :broken)
  condition_fields = Set.of(findings.filter_map(finding => finding.condition?.field))
  applying = findings.count(finding => finding.check(record, cell) == :holds)
  expect reads_to_pass(findings, [record]) <= condition_fields.size + 3 * applying
}

// A cell that's none can't be read.
fn read_noting(cells: [Cell?], field: Str, edit asked: Set<Text>) -> Value {
  asked.add(field)
  (cells[column_of(field)] else fail Unreadable { field }).value()
}

type Outcome = broken(List<Finding>) | failed(Text)

test "a checker answers or fails as violations does, and first reads each field in the same order" (
  drafts: List<Draft>,
  records: List<[Cell?; 4]>,
) {
  findings = drafts.map(draft => draft.finding())
  checker = Checker(findings)
  for record in records {
    var asked = Set<Text>(), plainly_asked = Set<Text>()
    outcome = Outcome.broken(
      checker.violations(record, (cells, field) => read_noting(cells, field, edit asked))
    ) catch e {
      :failed(e.field)
    }

    plain_outcome = Outcome.broken(
      miner.violations(
        findings,
        record,
        (cells, field) => read_noting(cells, field, edit plainly_asked),
      )
    ) catch e {
      :failed(e.field)
    }

    expect outcome == plain_outcome and asked.keys() == plainly_asked.keys()
  }
}

test "a checker agrees with violations on mined findings, even repeated and shuffled" (seed: u32) {
  trial = trial_for(seed, :varied, has_clocks: true)
  var findings =
    lettered(trial.rows).mine(Options { ..trial.options, keep_redundant: true }).findings
  var rng = random.new(seed)
  if each(false, true) {
    findings = findings + findings
    rng.shuffle(edit findings)
  }

  checker = Checker(findings)
  for _ in 0..20 {
    row = nearly_a_sample(edit rng, trial.rows)
    expect checker.violations(row, cell) == miner.violations(findings, row, cell)
  }
}
