// What's dropped as redundant. Chains of orderings have chains.tests.

import miner { Options, Value }

import ./rows { Row, container_of, labeled, labeled_by, row_of, statements }
import ./sheets { integers, lettered, no_relations }
import ./tables { trial_for }

fn kept(rows: [Row]) -> List<Text> { lettered(rows).statements(Options { min_support: 3 }) }

test "an ordering is dropped if the ranges already keep its fields apart" {
  expect kept([row_of([1, 7]), row_of([2, 9]), row_of([6, 8])]) == ["1 <= a <= 6", "7 <= b <= 9"]
}

test "ranges that touch don't imply a strict ordering" {
  expect integers([[1, 5], [5, 9]]).orderings(no_relations) == ["a < b"]
  expect integers([[1, 9], [5, 5]]).orderings(no_relations).is_empty()
}

test "a conditional rule is dropped unless it says more than the general ones" {
  rows = [0, 5, 9].map(n => labeled("wide", [n])) + [2, 3, 4].map(n => labeled("narrow", [n]))
  expect kept(rows)
    == [`a is one of "narrow", "wide"`, "0 <= b <= 9", `when a is "narrow": 2 <= b <= 4`]
}

test "one category's rules don't excuse another's" {
  rows =
    [labeled("rare", [9])] + ["x", "y"].flat_map(label => [1, 2, 3].map(n => labeled(label, [n])))
  expect kept(rows).last_items(2) == [`when a is "x": 1 <= b <= 3`, `when a is "y": 1 <= b <= 3`]
}

test "the caller can keep what's redundant" {
  rows = [row_of([1, 7]), row_of([2, 9]), row_of([6, 8])]
  expect lettered(rows).statements(Options { min_support: 3, keep_redundant: true })
    == ["1 <= a <= 6", "7 <= b <= 9", "a < b"]
}

// Nine rows made from two numbers that aren't related to each other.
fn made_by(make: fn(Int, Int) -> Row) -> List<Row> {
  [(0, 0), (9, 1), (1, 7), (4, 4), (2, 3), (7, 2), (3, 6), (5, 0), (0, 5)].map(
    ((x, y)) => make(x, y)
  )
}

test "copies of a field have one equation each, and share its range" {
  expect kept(made_by((x, _) => row_of([x, x, 3 * x + 1])))
    == ["b = a", "c = 3*a + 1", "0 <= a <= 9"]
}

test "a relation that's a combination of others is dropped" {
  expect kept(made_by((x, y) => row_of([x, y, x + y, x - y]))).filter(line => line.contains(" = "))
    == ["c = a + b", "d = a - b"]
}

test "a part is no larger than its sum, wherever the sum's field is" {
  expect kept(made_by((x, y) => row_of([x, y, x + y])))
    == ["c = a + b", "0 <= a <= 9", "0 <= b <= 7", "0 <= c <= 10"]

  expect kept(made_by((x, y) => row_of([x + y, x, y])))
    == ["c = a - b", "0 <= a <= 10", "0 <= b <= 9", "0 <= c <= 7"]
}

test "a general relation isn't repeated for a category that fixes one of its fields" {
  rows = made_by((x, y) => labeled("taxed", [x, y, x + y]))
    + made_by((x, _) => labeled("exempt", [x, 0, x]))

  expect kept(rows).filter(line => line.starts_with("when")) == [`when a is "exempt": c = 0`]
}

test "a general relation isn't repeated for a category that fixes a field at 1 either" {
  rows = made_by((x, y) => labeled("taxed", [x, y, x + y]))
    + made_by((x, _) => labeled("flat", [x, 1, x + 1]))

  expect kept(rows).filter(line => line.starts_with("when")) == [`when a is "flat": c = 1`]
}

test "an ordering is dropped if it takes two relations together to imply it" {
  rows = List.filled_by(8, corner => {
    (start, short, long) = (corner / 4 * 100, corner / 2 % 2, 5 + corner % 2)
    row_of([start, short, long, start + short, start + long])
  })

  expect lettered(rows).orderings(no_relations).has("d < e")
  expect not kept(rows).has("d < e")
}

test "a range is kept if it only follows from findings that come after it" {
  corners = [(0, 0), (0, 7), (9, 0), (9, 7)]
  expect kept(corners.map(((x, y)) => row_of([x, y, x + y])))
    == ["c = a + b", "0 <= a <= 9", "0 <= b <= 7"]

  expect kept(corners.map(((x, y)) => row_of([x + y, x, y])))
    == ["c = a - b", "0 <= a <= 16", "0 <= b <= 9", "0 <= c <= 7"]
}

test "a range that allows every Int still says that its field is one" {
  rows = [Int.min_value(), 0, Int.max_value()].map(n => row_of([n]))
  expect kept(rows) == ["{Int.min_value()} <= a <= {Int.max_value()}"]
}

fn priced(country: Str, currency: Str, prices: [Int]) -> List<Row> {
  prices.map(price => labeled_by([country, currency], [price]))
}

test "a category doesn't repeat the rules of one that contains it" {
  rows =
    priced("FR", "EUR", [1, 2, 5]) + priced("DE", "EUR", [2, 3, 4]) + priced("US", "USD", [7, 8, 9])
  expect kept(rows).filter(line => line.starts_with("when")) == [
    `when b is "EUR": a is one of "DE", "FR"`,
    `when b is "EUR": 1 <= c <= 5`,
    `when a is "DE": b is "EUR"`,
    `when a is "DE": 2 <= c <= 4`,
    `when a is "FR": b is "EUR"`,
    `when a is "US": b is "USD"`,
    `when a is "US": 7 <= c <= 9`,
    `when b is "USD": a is "US"`,
  ]
}

test "a city doesn't repeat its country's currency, in whatever order the fields are named" {
  places = List.filled(3, ["EUR", "FR", "Paris"])
    + List.filled(3, ["EUR", "FR", "Lyon"])
    + List.filled(4, ["EUR", "DE", "Bonn"])
    + List.filled(3, ["USD", "US", "Reno"])

  names = ["currency", "country", "city"]
  order = each([0, 1, 2], [0, 2, 1], [1, 0, 2], [1, 2, 0], [2, 0, 1], [2, 1, 0])
  report = miner.mine(
    places,
    order.map(at => names[at]),
    (place, field) => Value.category(place[names.find(field) else panic("there's no {field}")]),
    Options { min_support: 3 },
  )

  expect statements(report).has(`when country is "FR": currency is "EUR"`)
  expect statements(report).filter(line => line.starts_with(`when city is "Paris"`))
    == [`when city is "Paris": country is "FR"`]
}

test "a list of categories is dropped if two containing categories allow no others" {
  rows = ["xpA", "xpB", "xqC", "ypD", "yqE"].flat_map(word => {
    letters = word.chars.map(letter => Value.category("{letter}"))
    List.filled(3, letters + [Value.category(if word.starts_with("xp") { "both" } else { word })])
  })

  expect kept(rows).filter(line => line.starts_with(`when d is "both"`))
    == [`when d is "both": a is "x"`, `when d is "both": b is "p"`]
}

test "no rule is kept both for a category and for one that it's found to lie within" (seed: u32) {
  trial = trial_for(seed, :varied, has_clocks: each(false, true), has_margin: each(false, true))
  found = lettered(trial.rows).mine(trial.options).findings
  all = lettered(trial.rows).mine(Options { ..trial.options, keep_redundant: true }).findings
  for link in all {
    outer = container_of(link) else continue
    own_rules = found.filter(own => own.condition == link.condition).map(own => own.rule)
    for finding in found.filter(finding => finding.condition == outer) {
      // If two categories have the same samples, naming one may be all that links it to the other.
      names_a_twin = container_of(finding) is some(named)
        and all.any(other => other.condition == named and other.support == finding.support)

      expect names_a_twin or not own_rules.has(finding.rule)
    }
  }
}

test "no ordering is kept on a clock, and no gap whose two fields are related" (seed: u32) {
  trial = trial_for(seed, :varied, has_clocks: true)
  all = lettered(trial.rows).mine(Options { ..trial.options, keep_redundant: true }).findings
  for finding in lettered(trial.rows).mine(trial.options).findings {
    match finding.rule {
      :ordering(left, _, _) => expect not trial.options.clocks.any(clock => clock.has(left))
      :gap(field, base, _, _) => expect not all.any(
        other => other.condition == finding.condition
          and other.rule is :linear(terms, _)
          and terms.map(term => term.field) == [base, field]
      )
      else => {}
    }
  }
}

test "no gap is kept that an earlier group around its own has, dropped or not" (seed: u32) {
  trial = trial_for(seed, :varied, has_clocks: true, has_margin: each(false, true))
  found = lettered(trial.rows).mine(trial.options).findings
  all = lettered(trial.rows).mine(Options { ..trial.options, keep_redundant: true }).findings
  for at, finding in all {
    if finding.rule is not :gap(..) or not found.has(finding) { continue }
    containers = all.filter(link => link.condition == finding.condition).filter_map(container_of)
    for same in all[..at].filter(earlier => earlier.rule == finding.rule) {
      expect same.condition is some(other) and not containers.has(other)
    }
  }
}

// In "outer", the gap h - f follows from h = g + 5, g = f + e and the range of e. In "inner", e is
// also the sum of two fields with wide ranges, which hides that.
test "a category's gap is dropped if it's the same as one that its container dropped" {
  rows = List.filled_by(40, n => {
    (wide, days, start) = (n * n % 17, n % 2, n * n * n % 23)
    (label, rest) = if n < 20 { ("inner", days - wide) } else { ("other", n * 7 % 13) }
    labeled_by(["outer", label], [wide, rest, days, start, start + days, start + days + 5])
  })

  odd_row = labeled_by(["odd", "odd"], [0, 0, 0, 0, 50, 99])
  found = lettered(rows + [odd_row]).statements(Options { clocks: [["f", "g", "h"]] })
  expect found.filter(line => line.contains("h - f")) == ["5 <= h - f <= 99"]
}

test "two lists are only combined if one is at most 64 times as long as what they leave" {
  (length, is_dropped) = each((128, true), (129, false))

  // The lists for "x" and for "p" have just the first two ids in common. The first is repeated
  // below, so that none of the three lists is withheld.
  var rows = List<Row>()
  for id in 0..2 * length - 2 {
    labels: List<Text> = if id < 2 {
      ["x", "p", "both"]
    } else if id < length {
      ["x", "q", "rest"]
    } else {
      ["y", "p", "rest"]
    }

    rows.push(labeled_by(labels + ["{id}"]))
  }

  found = lettered(rows + [rows[0]]).statements(Options { min_support: 2, max_categories: 1000 })
  expect found.has(`when c is "both": d is one of "0", "1"`) != is_dropped
}
