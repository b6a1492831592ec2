// What the miner is known to miss or to flag wrongly. README.md warns of each.

import miner { Options }
import random

import ./rows { Row, labeled, row_of }
import ./sheets { Sheet }

test "a misspelled vendor escapes its rules, unless the vendors are few enough to list" {
  sheet = Sheet {
    fields: ["vendor", "amount"],
    rows: List.filled_by(200, at => labeled("V{at / 10}", [1000 * (at / 10) + at % 10])),
  }

  expect sheet.broken_by(labeled("V1", [19_000]))
    == [`when vendor is "V1": 1000 <= amount <= 1009 (10 samples)`]
  expect sheet.broken_by(labeled("v1", [19_000])).is_empty()

  vendors = List.filled_by(20, n => "\"V{n}\"").sorted().join(", ")
  expect sheet.broken_by(labeled("v1", [19_000]), Options { max_categories: 20 })
    == ["vendor is one of {vendors} (200 samples)"]
}

test "a true rule can be withheld, and one sample can set a coefficient" {
  var sheet = Sheet {
    fields: ["net", "tax", "fee"],
    rows: List.filled(6, row_of([100, 20, 0])) + List.filled(6, row_of([250, 50, 0])),
  }

  expect not sheet.lines().any(line => line.contains("*"))
  sheet.rows.push(row_of([400, 80, 0]))
  expect sheet.lines().has("5*tax = net (13 samples)")
  sheet.rows.push(row_of([100, 23, 7]))
  expect sheet.lines().has("15*fee = 35*tax - 7*net (14 samples)")
}

test "with only two prices, a wrong total passes" {
  var sheet = Sheet {
    fields: ["net", "tax", "total"],
    rows: List.filled(6, row_of([1000, 200, 1200])) + List.filled(6, row_of([5000, 1000, 6000])),
  }

  wrong_total = row_of([1000, 200, 5999])
  expect not sheet.mine().findings.any(finding => finding.rule is :linear(..))
  expect sheet.broken_by(wrong_total) == []

  sheet.rows.push(row_of([2000, 400, 2400]))
  expect sheet.broken_by(wrong_total) == ["5*total = 6*net (13 samples)"]
}

test "one small refund takes away the margin's stop at zero" {
  options = Options { margin: 10 }
  var sheet = Sheet { fields: ["net"], rows: List.filled_by(11, i => row_of([10_000 * i])) }
  range = "0 <= net <= 110000 (11 samples)"
  expect sheet.lines(options) == [range] and sheet.broken_by(row_of([-1]), options) == [range]

  sheet.rows.push(row_of([-1]))
  expect sheet.lines(options) == ["-10002 <= net <= 110001 (12 samples)"]
  expect sheet.broken_by(row_of([-10_000]), options) == []
}

test "with too few samples, every record passes, though the report is complete" {
  record = each(row_of([-5]), labeled("x", []))
  var sheet = Sheet { fields: ["net"], rows: List.filled_by(9, i => row_of([i])) }
  report = sheet.mine()
  expect report.findings == [] and report.candidates_tried == 0 and report.is_complete
  expect sheet.broken_by(record) == []

  sheet.rows.push(row_of([9]))
  expect sheet.broken_by(record) == ["0 <= net <= 9 (10 samples)"]
}

test "0 is a poor stand-in for a missing date" {
  options = Options { clocks: [["issued", "paid"]] }
  sheet = Sheet {
    fields: ["issued", "paid"],
    rows: List.filled_by(20, i => {
      issued = 100 + 10 * i
      row_of([issued, if i % 2 == 0 { issued + 5 } else { 0 }])
    }),
  }

  gap = "-290 <= paid - issued <= 5 (20 samples)"
  expect sheet.lines(options) == [gap]
  expect sheet.broken_by(row_of([400, 0]), options) == [gap]
  expect sheet.broken_by(row_of([400, 405]), options) == []
}

// The amounts don't depend on the vendor.
fn random_invoices(count: Size, seed: u32) -> List<Row> {
  var rng = random.new(seed)
  List.filled_by(count, n => labeled("V{n % 100}", List.filled_by(3, _ => rng.below(1_000_000))))
}

test "small categories cause false alarms, even if they make no difference" {
  sheet = Sheet { fields: ["vendor", "a", "b", "c"], rows: random_invoices(2000, 1) }
  findings = sheet.mine().findings
  flagged = random_invoices(1000, 2).count(
    invoice => not miner
      .violations(findings, invoice, (row, field) => sheet.cell(row, field))
      .is_empty()
  )

  expect flagged == 263
}
