// What's found of the fields on a clock.

import json
import miner { Finding, Options, Value }

import ./rows { labeled_by, row_of }
import ./sheets { Sheet, twelve, two_vendors }

const terms = [14, 30, 60]

fn numbered_invoices() -> Sheet {
  twelve(["issued", "due", "number"], i => [10 * i, 10 * i + terms[i % 3], 500 + i])
}

const dates = Options { clocks: [["issued", "due"]] }
const dates_and_number = Options { clocks: [["issued", "due"], ["number"]] }

test "a clock's fields get a gap and no ranges, and are only ordered against each other" {
  expect numbered_invoices().lines(Options { ..dates_and_number, keep_redundant: true })
    == ["14 <= due - issued <= 60 (12 samples)", "issued < due (12 samples)"]
}

test "a gap belongs to its pair's candidate" {
  options = Options { ..dates_and_number, max_candidates: each(3, 4) }
  expect not numbered_invoices().mine(options).is_complete
  expect numbered_invoices().lines(options)
    == if options.max_candidates == 4 { ["14 <= due - issued <= 60 (12 samples)"] } else { [] }
}

test "a category has gaps of its own" {
  expect two_vendors()
      .lines(Options { ..dates, keep_redundant: true })
      .filter(line => line.contains("due - issued"))
    == [
      "14 <= due - issued <= 60 (20 samples)",
      `when vendor is "A": due - issued = 30 (10 samples)`,
      `when vendor is "B": 14 <= due - issued <= 60 (10 samples)`,
    ]
}

test "a field on a clock gets no range, even if it's constant" {
  expect twelve(["a"], _ => [7]).lines(Options { clocks: [["a"]], keep_redundant: true }) == []
}

test "a date that's constant doesn't hide a relation" {
  is_one_day = each(false, true)
  sheet = twelve(["issued", "terms", "due"], i => {
    issued = if is_one_day { 100 } else { 10 * i }
    [issued, terms[i % 3], issued + terms[i % 3]]
  })

  expect sheet.lines(Options { ..dates, keep_redundant: true }) == [
    "due = issued + terms (12 samples)",
    "14 <= terms <= 60 (12 samples)",
    "14 <= due - issued <= 60 (12 samples)",
    "issued < due (12 samples)",
  ]
}

// These find every relation among up to four fields.
fn in_full(clocks: List<List<Text>>) -> Options {
  Options { clocks, keep_redundant: true, max_linear_fields: 4 }
}

fn rentals(longest: Int) -> Sheet {
  twelve(["start", "end", "fee"], i => {
    days = 1 + i % longest
    [10 * i, 10 * i + days, 80 * days]
  })
}

test "a fee can depend on the time between two dates, but isn't ordered against them" {
  lines =
    rentals(4).lines(Options { clocks: [["start", "end"]], keep_redundant: each(false, true) })
  expect lines.has("fee = 80*end - 80*start (12 samples)")
  expect not lines.any(line => line.starts_with("start <= fee"))
}

test "samples that differ only by moves are one point" {
  expect rentals(3).relations(in_full([["start", "end"]])) == []
  expect rentals(3).lines().has("fee = 80*end - 80*start (12 samples)")
}

test "a relation has to be balanced on each clock, and not just over all of them" {
  sheet = twelve(["a", "b"], i => [i, i + 5])
  expect sheet.lines(Options { clocks: [["a"], ["b"]] }) == []
  expect sheet.lines(Options { clocks: [["a"]] }) == ["5 <= b <= 16 (12 samples)"]
}

test "a relation can span two clocks, and neither one's moves make new points" {
  longest = each(4, 5)
  trips = twelve(["left", "km_before", "back", "km_after"], i => {
    hours = 1 + i % longest
    [i * i, i * i * i, i * i + hours, i * i * i + 60 * hours]
  })

  expect trips.relations(in_full([["left", "back"], ["km_before", "km_after"]]))
    == if longest == 5 { ["km_after = km_before + 60*back - 60*left"] } else { [] }
}

test "a smaller relation that isn't balanced doesn't hide one that is" {
  sheet = twelve(["issued", "terms", "due"], i => [2 * i, i, 3 * i])
  expect sheet.relations(in_full(dates.clocks)) == ["due = issued + terms"]
}

test "a later invoice is judged by its terms alone" {
  found = "14 <= due - issued <= 60 (12 samples)"
  sheet = numbered_invoices()
  expect sheet.lines(dates_and_number) == [found]
  expect sheet.mine(dates_and_number).candidates_tried == 7
  expect sheet.broken_by(row_of([400, 430, 9000]), dates_and_number) == []

  due = each(Value.integer(461), Value.category("soon"))
  expect sheet.broken_by([:integer(400), due, :integer(9000)], dates_and_number) == [found]
}

test "the field that's named first is subtracted" {
  sheet = twelve(["due", "issued", "number"], i => [10 * i + terms[i % 3], 10 * i, 500 + i])
  expect sheet.lines(dates_and_number) == ["-60 <= issued - due <= -14 (12 samples)"]
}

test "a relation between two fields makes their gap redundant, however their clock is written" {
  options = each(Options { clocks: [["a", "b"]] }, Options { clocks: [["b", "a", "b"], []] })
  expect twelve(["a", "b"], i => [i, i + 5]).lines(options) == ["b = a + 5 (12 samples)"]
}

test "a gap that ends at 0 makes a loose ordering redundant" {
  options = Options { clocks: [["a", "b"]] }
  expect twelve(["a", "b"], i => [i, i + i % 2]).lines(options) == ["0 <= b - a <= 1 (12 samples)"]
  expect twelve(["a", "b"], i => [i, i - i % 2]).lines(options) == ["-1 <= b - a <= 0 (12 samples)"]
}

test "a category doesn't repeat the gap of all the samples" {
  (max_linear_fields, rule) = each((3, "due = issued + 30"), (0, "due - issued = 30"))
  expect two_vendors().lines(Options { ..dates, max_linear_fields }) == [
    `vendor is one of "A", "B" (20 samples)`,
    "14 <= due - issued <= 60 (20 samples)",
    "when vendor is \"A\": {rule} (10 samples)",
  ]
}

test "a category doesn't repeat the gap of one that contains it" {
  offices = [("FR", "Paris", 60), ("FR", "Lyon", 30), ("US", "Reno", 90)]
  sheet = Sheet {
    fields: ["country", "city", "issued", "due"],
    rows: offices.flat_map(((country, city, longest)) => List.filled_by(10, day => {
      labeled_by([country, city], [day, day + [14, longest][day % 2]])
    })),
  }

  expect sheet.lines(dates).filter(line => line.contains("due")) == [
    "14 <= due - issued <= 90 (30 samples)",
    `when country is "FR": 14 <= due - issued <= 60 (20 samples)`,
    `when city is "Lyon": 14 <= due - issued <= 30 (10 samples)`,
  ]
}

test "a gap can be wider than an Int" {
  sheet = Sheet {
    fields: ["a", "b"],
    rows: [0, 1].map(n => row_of([Int.min_value() + n, Int.max_value()])),
  }

  options = Options { clocks: [["a", "b"]], min_support: 2 }
  found = "18446744073709551614 <= b - a <= 18446744073709551615 (2 samples)"
  expect sheet.lines(options) == [found] and sheet.broken_by(row_of([1, 0]), options) == [found]

  findings = sheet.mine(options).findings
  expect json.decode_strict<List<Finding>>(json.encode(findings)) == findings
}

test "two differences that are 2^64 apart are different points" {
  sheet = Sheet {
    fields: ["a", "b", "c"],
    rows: [-1, 0, 1].map(n => row_of([0, 2 * n, n]))
      + [row_of([Int.min_value(), Int.max_value() - 1, Int.max_value()])]
      + List.filled(6, row_of([0, 0, 0])),
  }

  expect sheet.relations(in_full([["a", "b"]])) == ["2*c = b - a"]
}
