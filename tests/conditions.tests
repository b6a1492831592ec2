import miner { Options }

import ./rows { Row, labeled, labeled_by, statements }
import ./sheets { Sheet, any_support, lettered }

// Sales have c = 2*b, refunds have c = b - 1, and there's a single gift.
fn orders() -> Sheet {
  lettered([
    labeled("refund", [-4, -5]),
    labeled("sale", [1, 2]),
    labeled("refund", [-1, -2]),
    labeled("sale", [4, 8]),
    labeled("gift", [0, 9]),
    labeled("sale", [2, 4]),
    labeled("refund", [-2, -3]),
    labeled("sale", [3, 6]),
  ])
}

test "a rule can hold within one category, whose samples are its support" {
  found = orders().lines(Options { min_support: 3 })
  expect found.has("-4 <= b <= 4 (8 samples)")
  expect found.has(`when a is "sale": c = 2*b (4 samples)`)
  expect found.has(`when a is "refund": c = b - 1 (3 samples)`)
}

test "a category with too few samples of its own has no findings" {
  expect not orders()
    .lines(Options { min_support: 2 })
    .any(line => line.starts_with(`when a is "gift"`))
  expect not orders()
    .lines(Options { min_support: 4 })
    .any(line => line.starts_with(`when a is "refund"`))
  expect orders().lines(any_support).has(`when a is "gift": b = 0 (1 sample)`)
}

test "a cap is spent on the best supported groups first" {
  // All of the samples take four candidates, and each category takes three.
  report = orders().mine(Options { min_support: 1, max_candidates: 7 })
  expect report.findings.map(finding => finding.support).min() == 4
  expect statements(report).has(`when a is "sale": c = 2*b`)
  expect not report.is_complete
}

test "one category can decide another" {
  rows: List<Row> = [
    labeled_by(["FR", "EUR"]),
    labeled_by(["DE", "EUR"]),
    labeled_by(["US", "USD"]),
    labeled_by(["FR", "EUR"]),
  ]

  expect lettered(rows).statements(Options { min_support: 2 }) == [
    `a is one of "DE", "FR", "US"`,
    `b is one of "EUR", "USD"`,
    `when b is "EUR": a is one of "DE", "FR"`,
    `when a is "FR": b is "EUR"`,
  ]
}

test "a field with too many categories to list is still a condition" {
  found = orders().lines(Options { min_support: 4, max_categories: 0 })
  expect found.has(`when a is "sale": c = 2*b (4 samples)`)
}
