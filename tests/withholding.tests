// A finding is withheld if any samples would have given one like it.

import miner { Options, Report, Value }

import ./rows { Row, labeled, mine_rows }
import ./tables { trial_for }

// Rows whose fields have names of their own.
data Sheet { fields: List<Text>, rows: List<Row> }

fn Sheet.cell(self, row: Row, field: Str) -> Value {
  row[@fields.find(field) else panic("there's no {field}")]
}

fn Sheet.mine(self, options: Options = Options {}) -> Report {
  miner.mine(@rows, @fields, (row, field) => @cell(row, field), options)
}

fn Sheet.lines(self, options: Options = Options {}) -> List<Text> {
  @mine(options).findings.map(finding => "{finding}")
}

fn Sheet.broken_by(self, record: Row) -> List<Text> {
  miner
    .violations(@mine().findings, record, (row, field) => @cell(row, field))
    .map(finding => "{finding}")
}

fn payment(kind: Str, id: Int) -> Row { [:category(kind), :category("N{id}")] }

fn payments() -> Sheet {
  Sheet {
    fields: ["kind", "id"],
    rows: List.filled_by(52, id => payment(if id < 40 { "sale" } else { "refund" }, id)),
  }
}

test "a small category's ids aren't listed, so a new one isn't flagged" {
  options = Options { keep_redundant: each(false, true) }
  expect payments().broken_by(payment("refund", 52)) == []
  expect payments().lines(options) == [`kind is one of "refund", "sale" (52 samples)`]
  expect payments().mine(options).candidates_tried == 4
}

test "one repeated id brings its list back" {
  var sheet = payments()
  sheet.rows.push(payment("refund", 51))
  ids = List.filled_by(12, n => "\"N{40 + n}\"").join(", ")
  expect sheet.lines() == [
    `kind is one of "refund", "sale" (53 samples)`,
    "when kind is \"refund\": id is one of {ids} (13 samples)",
  ]
}

test "a repeat outside the condition doesn't bring a list back" {
  var sheet = payments()
  sheet.rows.push(payment("sale", 51))
  expect sheet.lines() == [`kind is one of "refund", "sale" (53 samples)`]
}

test "one category needs no repeat, but two do" {
  options = Options { min_support: 1 }
  var sheet = Sheet { fields: ["kind"], rows: [labeled("sale", [])] }
  expect sheet.lines(options) == [`kind is "sale" (1 sample)`]
  sheet.rows.push(labeled("gift", []))
  expect sheet.lines(options) == []
}

// A group of one sample is left out, since its id is a finding of just one category.
test "a field of ids changes no findings, whatever the table" (seed: u32) {
  trial = trial_for(seed)
  options = Options {
    ..trial.options,
    min_support: max(trial.options.min_support, 2),
    keep_redundant: each(false, true),
  }

  with_ids = List.filled_by(trial.rows.size, at => trial.rows[at] + labeled("N{at}", []))
  expect mine_rows(with_ids, options).findings == mine_rows(trial.rows, options).findings
}
