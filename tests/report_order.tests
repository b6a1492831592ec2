// The order that findings come in, which also decides which of two alike is kept.

import miner { Options }

import ./rows { labeled_by, row_of }
import ./sheets { Sheet }

const dates = Options { clocks: [["issued", "due"]] }

test "a group's findings come by kind, and its orderings with the closest fields first" {
  sheet = Sheet {
    fields: ["issued", "due", "qty", "fee", "rate", "pay", "currency"],
    rows: List.filled_by(12, i => {
      row_of([i, i + [14, 30, 60][i % 3], i % 4, 2 * (i % 4) + 10, 7])
        + labeled_by([["card", "cash"][i % 2], "EUR"])
    }),
  }

  first: List<Text> = [
    `currency is "EUR"`,
    `pay is one of "card", "cash"`,
    "rate = 7",
    "fee = 2*qty + 10",
    "0 <= qty <= 3",
  ]
  gap = "14 <= due - issued <= 60"
  orderings: List<Text> = ["qty < rate", "rate < fee", "qty < fee", "issued < due"]

  expect sheet.mine(dates).candidates_tried == 27
  expect sheet.lines(dates) == (first + [gap]).map(rule => "{rule} (12 samples)")
  expect sheet.lines(Options { ..dates, keep_redundant: true })
    == (first + ["10 <= fee <= 16", gap] + orderings).map(rule => "{rule} (12 samples)")
}

test "the categories that contain a group come from the smallest up" {
  places = List.filled(10, ["Earth", "EUR", "FR", "Paris"]) + [
    ["Earth", "EUR", "FR", "Lyon"],
    ["Earth", "EUR", "DE", "Bonn"],
    ["Earth", "USD", "US", "Reno"],
  ]
  sheet = Sheet {
    fields: ["planet", "currency", "country", "city"],
    rows: places.map(place => labeled_by(place)),
  }

  expect sheet.lines(Options { keep_redundant: true }).filter(line => line.starts_with("when city"))
    == [
      `when city is "Paris": country is "FR" (10 samples)`,
      `when city is "Paris": currency is "EUR" (10 samples)`,
      `when city is "Paris": planet is "Earth" (10 samples)`,
    ]
}

test "if two categories have the same samples, the one that's searched first keeps their gap" {
  sheet = Sheet {
    fields: ["vendor", "account", "issued", "due"],
    rows: List.filled_by(10, i => labeled_by(["A", "a"], [i, i + [14, 30][i % 2]]))
      + List.filled_by(10, i => labeled_by(["B", "b"], [i, i + [45, 60][i % 2]])),
  }

  gap = `when vendor is "A": 14 <= due - issued <= 30 (10 samples)`
  lines = sheet.lines(dates)
  expect lines.size == 9 and lines.has(gap)
  expect lines.filter(line => line.starts_with(`when account is "a"`))
    == [`when account is "a": vendor is "A" (10 samples)`]
  expect sheet.broken_by(labeled_by(["A", "a"], [100, 150]), dates) == [gap]
}
