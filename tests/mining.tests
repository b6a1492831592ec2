import miner { MixedField, Options, Value }

import ./rows { NotANumber, cell, labeled, parsed, row_of, statements }
import ./sheets { Sheet, any_support, integers, lettered }

test "a range runs from the least value to the greatest" {
  expect integers([[4], [-2], [9]]).statements(any_support) == ["-2 <= a <= 9"]
  expect integers([[4], [4]]).statements(any_support) == ["a = 4"]
}

test "categories are listed in order, unless there are too many" {
  rows = ["cash", "card", "cash", "bank"].map(label => labeled(label, []))
  expect lettered(rows).statements(Options { min_support: 4, max_categories: 3 })
    == [`a is one of "bank", "card", "cash"`]

  expect lettered(rows).mine(Options { min_support: 4, max_categories: 2 }).findings.is_empty()
}

test "a long list of categories is in order too" {
  names = List.filled_by(each(4, 17, 1000), n => n.zero_pad(3))
  rows = (names.reversed() + [names[0]]).map(name => labeled(name, []))
  expect lettered(rows).statements(Options { min_support: 2, max_categories: 1000 })
    == ["a is one of {names.map(name => "\"{name}\"").join(", ")}"]
}

test "a finding needs as many samples as the threshold" {
  rows = [row_of([1]), row_of([1]), row_of([2])]
  expect lettered(rows).mine(Options { min_support: 3 }).findings.map(found => found.support) == [3]
  expect lettered(rows).mine(Options { min_support: 4 }).findings.is_empty()
}

test "the defaults are those in the README" {
  expect Options {} == Options {
    min_support: 10,
    max_candidates: 1_000_000,
    max_linear_fields: 3,
    max_categories: 16,
    keep_redundant: false,
    clocks: [],
  }
}

test "categories that only look alike are kept apart" {
  labels = ["", " ", "E", "e", "e ", "e\u{301}", "\u{e9}"]
  rows = List.filled_by(labels.size, at => labeled(labels[at], [at]))
  findings = lettered(rows).mine(any_support).findings
  for at, label in labels {
    for n in 0..labels.size {
      expect miner.violations(findings, labeled(label, [n]), cell).is_empty() == (n == at)
    }
  }
}

test "nothing is found without samples or without fields" {
  expect Sheet { fields: ["a"], rows: [] }.mine(any_support).findings.is_empty()
  expect Sheet { fields: [], rows: [row_of([1])] }.mine(any_support).findings.is_empty()
}

test "a field of both kinds is refused, whichever sample comes first" {
  rows = [row_of([1, 2]), [:integer(1), :category("n/a")], labeled("x", [2])]
  expect lettered(rows).mine(any_support) fails MixedField { field: "a" }
  expect lettered(rows.reversed()).mine(any_support) fails MixedField { field: "a" }
}

test "each value is read once, even if its field is named twice" {
  var reads = 0
  report = miner.mine([3, 5], ["n", "n"], (n, _) => {
    reads += 1
    Value.integer(n)
  }, any_support)

  expect reads == 2 and statements(report) == ["3 <= n <= 5"]
}

test "an accessor's failure ends the mining" {
  expect miner.mine(["1", "one"], ["n"], parsed) fails NotANumber {}
}

test "an ordering is strict unless some sample ties" {
  expect integers([[1, 2], [5, 9], [3, 4]]).orderings(any_support) == ["a < b"]
  expect integers([[2, 1], [9, 9], [4, 0]]).orderings(any_support) == ["b <= a"]
  expect integers([[1, 2], [5, 9], [4, 3]]).orderings(any_support).is_empty()
}
