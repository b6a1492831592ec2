// Orderings that follow from a chain of earlier ones.

import miner { Options, Rule }

import ./rows { Row, container_of, labeled_by }
import ./sheets { Sheet, integers, lettered, no_relations }
import ./tables { Kind, trial_for }

test "a chain keeps only its links, in whatever order its fields are named" {
  sheet = integers([[3, 1, 4, 2], [30, 10, 40, 20]])
  expect sheet.orderings(no_relations).sorted() == ["a < c", "b < d", "d < a"]
}

test "two loose links don't imply a strict ordering" {
  sheet = integers([[1, 1, 2], [5, 6, 6]])
  expect sheet.orderings(no_relations).sorted() == ["a < c", "a <= b", "b <= c"]
}

test "one strict link implies a strict ordering, wherever it is in the chain" {
  expect integers([[1, 2, 2], [5, 6, 7]]).orderings(no_relations).sorted() == ["a < b", "b <= c"]
  expect integers([[1, 1, 2], [5, 6, 7]]).orderings(no_relations).sorted() == ["a <= b", "b < c"]
}

test "orderings that imply each other aren't all dropped" {
  sheet = integers([[1, 1, 1], [5, 5, 5]])
  expect sheet.orderings(no_relations).sorted() == ["a <= b", "a <= c", "b <= a", "c <= a"]
}

fn order(region: Str, shop: Str, days: [Int]) -> Row { labeled_by([region, shop], days) }

// In shop A, an order is paid on the day that it's ordered, and delivered on the day it's shipped.
fn orders() -> Sheet {
  Sheet {
    fields: ["region", "shop", "ordered", "delivered", "paid", "shipped"],
    rows: List.filled_by(10, i => {
      last_day = 10 * i + 1 + i % 3
      order("north", "A", [10 * i, last_day, 10 * i, last_day])
    })
      + List.filled_by(10, i => order("north", "B", [10 * i, 10 * i + 9, 10 * i + 2, 10 * i + 5]))
      + [order("south", "C", [50, 40, 60, 30])],
  }
}

test "a shop's ordering is dropped if it follows from a chain through its region's" {
  expect orders().lines() == [
    `region is one of "north", "south" (21 samples)`,
    `shop is one of "A", "B", "C" (21 samples)`,
    "0 <= ordered <= 90 (21 samples)",
    "1 <= delivered <= 99 (21 samples)",
    "0 <= paid <= 92 (21 samples)",
    "1 <= shipped <= 95 (21 samples)",
    "ordered <= paid (21 samples)",
    "shipped <= delivered (21 samples)",
    `when region is "north": shop is one of "A", "B" (20 samples)`,
    `when region is "north": paid < shipped (20 samples)`,
    `when shop is "A": region is "north" (10 samples)`,
    `when shop is "A": paid = ordered (10 samples)`,
    `when shop is "A": shipped = delivered (10 samples)`,
    `when shop is "A": 1 <= delivered <= 91 (10 samples)`,
    `when shop is "B": region is "north" (10 samples)`,
    `when shop is "B": delivered = ordered + 9 (10 samples)`,
    `when shop is "B": paid = ordered + 2 (10 samples)`,
    `when shop is "B": shipped = ordered + 5 (10 samples)`,
  ]

  expect orders().broken_by(order("north", "A", [50, 50, 50, 50]))
    == [`when region is "north": paid < shipped (20 samples)`]
}

// The fields that a chain of orderings leads up to, each with whether it has a strict link.
fn fields_above(start: Str, rules: [Rule]) -> Set<(Text, Bool)> {
  var reached = Set<(Text, Bool)>.of([(start, false)])
  for _ in rules {
    for rule in rules {
      :ordering(left, right, is_strict) = rule else continue
      if reached.has((left, false)) { reached.add((right, is_strict)) }
      if reached.has((left, true)) { reached.add((right, true)) }
    }
  }

  reached
}

test "no ordering is kept that follows from a chain of earlier ones" (seed: u32) {
  trial = trial_for(seed, each(Kind.varied, Kind.chained), has_margin: each(false, true))
  found = lettered(trial.rows).mine(trial.options).findings
  all = lettered(trial.rows).mine(Options { ..trial.options, keep_redundant: true }).findings
  for at, finding in found {
    :ordering(left, right, is_strict) = finding.rule else continue
    containers = all.filter(link => link.condition == finding.condition).filter_map(container_of)
    earlier = found[..at].filter(
      other => other.condition == finding.condition
        or other.condition is none
        or (other.condition is some(outer) and containers.has(outer))
    )

    above = fields_above(left, earlier.map(other => other.rule))
    expect not above.has((right, true)) and (is_strict or not above.has((right, false)))
  }
}
