// Tables that are far larger than the generated ones, in each direction. A sample is a row's
// number.

import miner { Options, Value }
import random

import ./rows { statements }

fn row_numbers(count: Size) -> List<Int> { List.filled_by(count, row => row) }

fn amount(row: Int, field: Str) -> Int {
  match field {
    "net" => row % 1000
    "tax" => row % 77
    else => row % 1000 + row % 77
  }
}

test "a single sample in 200,000 rules a relation out" {
  odd_row = each(none, 0, 100_001, 199_999)
  report = miner.mine(row_numbers(200_000), ["net", "tax", "total"], (row, field) => {
    Value.integer(amount(row, field) + Int(field == "total" and row == odd_row))
  })

  expect statements(report).has("total = net + tax") == (odd_row is none)
}

test "a relation among the last of 100 fields is found" {
  names = List.filled_by(100, column => "f{column}")
  var rng = random.new(1)
  samples = List.filled_by(20, _ => {
    numbers = List.filled_by(99, _ => rng.below(1_000_000))
    numbers + [numbers[97] + numbers[98]]
  })

  report = miner.mine(samples, names.map(name => name[..]), (numbers, field) => {
    Value.integer(numbers[field[1..].to_int() else panic("each name ends with a number")])
  })

  expect statements(report).filter(line => line.contains(" = ")) == ["f99 = f97 + f98"]
  expect report.is_complete and report.candidates_tried == 100 + 4950 + 161_700
}

// This once took quadratic time, since the long list was copied for each category.
test "each of 30,000 categories has its own findings" {
  report = miner.mine(
    row_numbers(60_000),
    ["pair", "row"],
    (row, field) => if field == "pair" { Value.category("{row / 2}") } else { Value.integer(row) },
    Options { min_support: 2, max_categories: 30_000 },
  )

  expect report.findings.size == 2 + 30_000
  expect statements(report).last() == `when pair is "9999": 19998 <= row <= 19999`
}

test "a country's long list of customers isn't read again for each of them" {
  report = miner.mine(
    row_numbers(60_000),
    ["country", "customer"],
    (row, field) => Value.category(if field == "country" { "{row / 2 % 2}" } else { "{row / 2}" }),
    Options { min_support: 2, max_categories: 30_000 },
  )

  expect report.findings.size == 2 + 2 + 30_000
  expect statements(report).last() == `when customer is "9999": country is "1"`
}

// If each withheld relation takes a pass over the samples, this runs into stet's time limit.
test "many fields with a few usual amounts aren't read again for each set of them" {
  (points, width) = each((3, 40), (6, 20))
  var rng = random.new(1)
  names = List.filled_by(width, column => "f{column}")
  amounts = Map.of(names, name => (name, List.filled_by(points, _ => rng.below(1_000_000))))
  report = miner.mine(
    row_numbers(30_000),
    names + ["row"],
    (row, field) => Value.integer(if field == "row" { row } else { amounts[field][row % points] }),
    Options { max_linear_fields: points },
  )

  expect report.is_complete and not report.findings.any(finding => finding.rule is :linear(..))
}
