// What a margin does to the findings.

import json
import miner { Finding, Options, Value }

import ./rows { labeled, row_of }
import ./sheets { Sheet, twelve, two_vendors }

fn nets(make: fn(Int) -> Int) -> Sheet { twelve(["net"], i => [make(i)]) }

test "a range is widened at both ends by a percentage of its width, rounded up" {
  (margin, range) =
    each((10, "89 <= net <= 221"), (1, "98 <= net <= 212"), (0, "100 <= net <= 210"))
  expect nets(i => 100 + 10 * i).lines(Options { margin }) == ["{range} (12 samples)"]
}

test "the widened bounds are what's saved and checked" {
  mined = nets(i => 100 + 10 * i).mine(Options { margin: 10 }).findings
  findings = each(mined, json.decode_strict<List<Finding>>(json.encode(mined)))
  (net, is_flagged) = each((88, true), (89, false), (221, false), (222, true))
  expect miner.violations(findings, net, (n, _) => Value.integer(n)).size == Int(is_flagged)
}

test "a bound stops at zero" {
  expect nets(i => 100 + 10 * i).lines(Options { margin: 200 }) == ["0 <= net <= 430 (12 samples)"]
  expect nets(i => -100 - 10 * i).lines(Options { margin: 200 })
    == ["-430 <= net <= 0 (12 samples)"]
}

test "a bound at zero stays there, but one that's already past it goes on" {
  options = Options { margin: 50 }
  expect nets(i => i).lines(options) == ["0 <= net <= 17 (12 samples)"]
  expect nets(i => -i).lines(options) == ["-17 <= net <= 0 (12 samples)"]
  expect nets(i => i - 3).lines(options) == ["-9 <= net <= 14 (12 samples)"]
}

test "a constant stays as it is" {
  expect nets(_ => 7).lines(Options { margin: each(50, Int.max_value()) })
    == ["net = 7 (12 samples)"]
}

test "a category's range is widened by its own width" {
  sheet = Sheet {
    fields: ["vendor", "net"],
    rows: List.filled_by(10, i => labeled("A", [100 + i]))
      + List.filled_by(10, i => labeled("B", [200 + 10 * i])),
  }

  options = Options { margin: 10 }
  range_of_a = `when vendor is "A": 99 <= net <= 110 (10 samples)`
  expect sheet.lines(options) == [
    `vendor is one of "A", "B" (20 samples)`,
    "81 <= net <= 309 (20 samples)",
    range_of_a,
    `when vendor is "B": 191 <= net <= 299 (10 samples)`,
  ]

  expect sheet.mine(options).candidates_tried == 4
  expect sheet.broken_by(labeled("A", [110]), options) == []
  expect sheet.broken_by(labeled("A", [111]), options) == [range_of_a]
}

fn doubles() -> Sheet { twelve(["a", "b"], i => [10 + i, 20 + 2 * i]) }

test "redundant ranges get the margin too, and relations and orderings get none" {
  options = Options { margin: 10, keep_redundant: true }
  expect doubles().lines(options)
    == ["b = 2*a", "8 <= a <= 23", "17 <= b <= 45", "a < b"].map(rule => "{rule} (12 samples)")
  expect doubles().broken_by(row_of([22, 44]), options) == []
  expect doubles().broken_by(row_of([22, 45]), options) == ["b = 2*a (12 samples)"]
}

test "a range is kept if rounding leaves it narrower than a relation implies" {
  expect doubles().lines() == ["b = 2*a (12 samples)", "10 <= a <= 21 (12 samples)"]
  expect doubles().broken_by(row_of([8, 16]), Options { margin: 10 })
    == ["17 <= b <= 45 (12 samples)"]
}

test "an ordering comes back if the margin makes its ranges overlap" {
  sheet = twelve(["a", "b"], i => [i, 12 + i * 5 % 12])
  expect sheet.lines() == ["0 <= a <= 11 (12 samples)", "12 <= b <= 23 (12 samples)"]
  expect sheet.broken_by(row_of([12, 11]), Options { margin: 10 }) == ["a < b (12 samples)"]
}

test "a range stops at the ends of the Ints" {
  (least, most) = (Int.min_value(), Int.max_value())
  expect nets(i => most - i).lines(Options { margin: 10 })
    == ["{most - 13} <= net <= {most} (12 samples)"]
  expect nets(i => least + i).lines(Options { margin: 10 })
    == ["{least} <= net <= {least + 13} (12 samples)"]
  expect nets(i => [least, most][i % 2]).lines(Options { margin: each(1, most) })
    == ["{least} <= net <= {most} (12 samples)"]
}

test "a width or a margin that's huge is still used exactly" {
  expect nets(i => [-5, 5][i % 2] * 10.pow(18)).lines(Options { margin: 10 })
    == ["-6000000000000000000 <= net <= 6000000000000000000 (12 samples)"]
  expect nets(i => 1 + i % 3).lines(Options { margin: Int.max_value() })
    == ["0 <= net <= 184467440737095520 (12 samples)"]
}

fn dated(margin: Int) -> Options { Options { clocks: [["issued", "due"]], margin } }

fn due_day(i: Int) -> Int { 10 * i + [14, 30, 60][i % 3] }

fn invoices() -> Sheet { twelve(["issued", "due"], i => [10 * i, due_day(i)]) }

fn invoices_with_due_first() -> Sheet { twelve(["due", "issued"], i => [due_day(i), 10 * i]) }

test "a gap is widened as a range is" {
  found = "9 <= due - issued <= 65 (12 samples)"
  expect invoices().lines(dated(10)) == [found]
  expect invoices().broken_by(row_of([400, 465]), dated(10)) == []
  expect invoices().broken_by(row_of([400, 466]), dated(10)) == [found]
  expect invoices_with_due_first().lines(dated(10)) == ["-65 <= issued - due <= -9 (12 samples)"]
}

test "a gap stops at zero, and then no longer implies a strict ordering" {
  ordering = "issued < due (12 samples)"
  expect invoices().lines(dated(50)) == ["0 <= due - issued <= 83 (12 samples)", ordering]
  expect invoices().broken_by(row_of([400, 400]), dated(50)) == [ordering]
  expect invoices_with_due_first().lines(dated(50))
    == ["-83 <= issued - due <= 0 (12 samples)", ordering]
}

test "a category's gap is widened by its own width, and still dropped if it's the general one" {
  expect two_vendors().lines(Options { ..dated(10), max_linear_fields: 0 }) == [
    `vendor is one of "A", "B" (20 samples)`,
    "9 <= due - issued <= 65 (20 samples)",
    `when vendor is "A": due - issued = 30 (10 samples)`,
  ]

  expect two_vendors()
    .lines(Options { ..dated(10), keep_redundant: true })
    .has(`when vendor is "B": 9 <= due - issued <= 65 (10 samples)`)
}

test "the widest gap takes the largest margin exactly, and can be saved" {
  ends = [Int.min_value(), Int.max_value()]
  sheet = twelve(["issued", "due"], i => [ends[i % 2], ends[1 - i % 2]])
  options = dated(Int.max_value())
  bound = "3402823669209384652527087825815947182"
  expect sheet.lines(options) == ["-{bound} <= due - issued <= {bound} (12 samples)"]

  findings = sheet.mine(options).findings
  expect json.decode_strict<List<Finding>>(json.encode(findings)) == findings
}
