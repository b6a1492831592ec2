// A finding is withheld if any samples would have given one like it.

import miner { Options }
import random

import ./rows { Row, labeled, labeled_by, row_of }
import ./sheets { Sheet, any_support, lettered }
import ./tables { trial_for }

fn payment(kind: Str, id: Int) -> Row { labeled_by([kind, "N{id}"]) }

fn payments() -> Sheet {
  Sheet {
    fields: ["kind", "id"],
    rows: List.filled_by(52, id => payment(if id < 40 { "sale" } else { "refund" }, id)),
  }
}

test "a small category's ids aren't listed, so a new one isn't flagged" {
  options = Options { keep_redundant: each(false, true) }
  expect payments().broken_by(payment("refund", 52)) == []
  expect payments().lines(options) == [`kind is one of "refund", "sale" (52 samples)`]
  expect payments().mine(options).candidates_tried == 4
}

test "one repeated id brings its list back" {
  var sheet = payments()
  sheet.rows.push(payment("refund", 51))
  ids = List.filled_by(12, n => "\"N{40 + n}\"").join(", ")
  expect sheet.lines() == [
    `kind is one of "refund", "sale" (53 samples)`,
    "when kind is \"refund\": id is one of {ids} (13 samples)",
  ]
}

test "a repeat outside the condition doesn't bring a list back" {
  var sheet = payments()
  sheet.rows.push(payment("sale", 51))
  expect sheet.lines() == [`kind is one of "refund", "sale" (53 samples)`]
}

test "one category needs no repeat, but two do" {
  var sheet = Sheet { fields: ["kind"], rows: [labeled("sale", [])] }
  expect sheet.lines(any_support) == [`kind is "sale" (1 sample)`]
  sheet.rows.push(labeled("gift", []))
  expect sheet.lines(any_support) == []
}

// A group of one sample is left out, since its id is a finding of just one category.
test "a field of ids changes no findings, whatever the table" (seed: u32) {
  trial = trial_for(seed, :varied)
  options = Options {
    ..trial.options,
    min_support: max(trial.options.min_support, 2),
    keep_redundant: each(false, true),
  }

  with_ids = List.filled_by(trial.rows.size, at => trial.rows[at] + labeled("N{at}", []))
  expect lettered(with_ids).mine(options).findings == lettered(trial.rows).mine(options).findings
}

// Each of the points, the same number of times.
fn repeated(points: [List<Int>], copies: Size) -> List<Row> {
  points.flat_map(point => List.filled(copies, row_of(point)))
}

test "two points give no line, however often they're seen and whatever other fields hold" {
  sheet = Sheet {
    fields: ["a", "b", "n"],
    rows: List.filled_by(12, n => row_of(if n < 6 { [3, 100, n] } else { [17, 41, n] })),
  }

  ranges: List<Text> = [
    "3 <= a <= 17 (12 samples)",
    "41 <= b <= 100 (12 samples)",
    "0 <= n <= 11 (12 samples)",
  ]
  expect sheet.lines() == ranges
  expect sheet.mine().candidates_tried == 7
  expect sheet.lines(Options { keep_redundant: true })
    == ranges + ["a < b (12 samples)", "n < b (12 samples)"]
}

test "a third point on the line brings it back" {
  var sheet = Sheet { fields: ["a", "b"], rows: repeated([[3, 100], [17, 41]], 6) }
  sheet.rows.insert(each(0, 6, 12), row_of([31, -18]))
  expect sheet.lines() == ["14*b = 1577 - 59*a (13 samples)", "3 <= a <= 31 (13 samples)"]
}

test "only a category's own points count, and its withheld line excuses no range" {
  sheet = Sheet {
    fields: ["kind", "a", "b"],
    rows: List.filled(6, labeled("x", [3, 100]))
      + List.filled(6, labeled("x", [17, 41]))
      + [labeled("y", [0, 200]), labeled("y", [50, 0])],
  }

  range_of_b = `when kind is "x": 41 <= b <= 100 (12 samples)`
  expect sheet.lines().filter(line => line.starts_with("when"))
    == [`when kind is "x": 3 <= a <= 17 (12 samples)`, range_of_b]

  expect sheet.broken_by(labeled("x", [10, 70])) == []
  expect sheet.broken_by(labeled("x", [10, 150])) == [range_of_b]
}

test "three points give no relation among three fields" {
  rows = repeated([[1, 50, 7], [4, 20, 90], [9, 31, 15]], 4)
  expect Sheet { fields: ["x", "y", "z"], rows }.lines() == [
    "1 <= x <= 9 (12 samples)",
    "20 <= y <= 50 (12 samples)",
    "7 <= z <= 90 (12 samples)",
    "x < z (12 samples)",
  ]
}

test "a plain sum needs no extra point, whatever its constant" {
  rows = repeated([[1, 0, 0], [0, 1, 0], [0, 0, 1]], 4)
  flags = Sheet { fields: ["less", "same", "more"], rows }
  expect flags.lines().has("more = 1 - less - same (12 samples)")

  dates = Sheet { fields: ["issued", "due"], rows: repeated([[10, 40], [70, 100]], 6) }
  expect dates.lines().has("due = issued + 30 (12 samples)")
}

test "a larger set that contains a withheld relation gives none" {
  // c = a + b is a plain sum, but any two of these fields are already related.
  sheet = Sheet { fields: ["a", "b", "c"], rows: repeated([[3, 100, 103], [17, 41, 58]], 6) }
  expect not sheet.lines(Options { keep_redundant: true }).any(line => line.contains(" = "))
}

// The amounts are so large that a plain sum, or an extra point that fits, won't turn up by luck.
test "unrelated amounts give no relation, however few there are and however often they're seen" (
  seed: u32,
) {
  var rng = random.new(seed)
  width = 2 + rng.below(6)
  points = List.filled_by(1 + rng.below(9), _ => List.filled_by(width, _ => rng.below(1 << 62)))
  options = Options { min_support: 1, max_linear_fields: width, keep_redundant: each(false, true) }
  expect lettered(repeated(points, 1 + rng.below(12))).relations(options) == []
}

test "one spare point keeps a wide relation, whichever field shows it" {
  parts = each(1..=7)
  step = each(0..parts)
  options = Options { min_support: 1, max_linear_fields: parts + 1 }

  // The last field is twice the sum of the others, of which at most one isn't zero.
  points = List.filled_by(
    parts + 1,
    axis => List.filled_by(parts, at => Int(at == axis)) + [2 * Int(axis < parts)],
  )
  expect lettered(repeated(points, 2)).relations(options).size == 0
  expect lettered(repeated(points + [points[step].map(n => 2 * n)], 2)).relations(options).size == 1
}

test "points that were counted for a narrow relation are counted further for a wider one" {
  rows = List.filled_by(12, n => {
    (a, c) = (n % 3, n / 3)
    row_of([a, a * a, c, a + 2 * c, a + 2 * a * a + 3 * c])
  })

  expect lettered(rows).relations(Options { max_linear_fields: 4 })
    == ["d = a + 2*c", "e = a + 2*b + 3*c"]
}
