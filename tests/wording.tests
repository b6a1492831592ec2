import miner { Finding, MixedField, Rule }

import ./rows { gap, linear, row_of, statements, when }

test "ranges and orderings read as comparisons" {
  expect "{Rule.range("age", -1, 9)}" == "-1 <= age <= 9"
  expect "{Rule.range("age", 4, 4)}" == "age = 4"
  expect "{Rule.ordering("start", "end", true)}" == "start < end"
  expect "{Rule.ordering("start", "end", false)}" == "start <= end"
}

test "a gap reads as bounds on a difference" {
  expect "{gap("due", "issued", 14, 60)}" == "14 <= due - issued <= 60"
  expect "{gap("issued", "due", -30, -30)}" == "issued - due = -30"
}

test "categories are quoted, so that a finding stays on one line" {
  expect "{Rule.one_of("kind", Set<Text>.of(["sale"]))}" == `kind is "sale"`
  expect "{Rule.one_of("kind", Set<Text>.of(["", "a, b\n"]))}" == `kind is one of "", "a, b\n"`
}

test "a linear relation is solved for its last field" {
  expect "{linear([(-1, "net"), (-1, "tax"), (1, "total")], 0)}" == "total = net + tax"
  expect "{linear([(1, "used"), (1, "free")], 100)}" == "free = 100 - used"
  expect "{linear([(-9, "c"), (5, "f")], 160)}" == "5*f = 9*c + 160"
  expect "{linear([(2, "x"), (1, "y")], -1)}" == "y = -2*x - 1"
}

test "rules that only a person would write can be shown too" {
  expect "{linear([], 3)}" == "0 = 3"
  expect "{linear([(0, "x"), (-1, "y")], 0)}" == "-y = 0"
  expect "{Rule.one_of("kind", Set())}" == "kind has no allowed category"
}

test "a finding shows its condition and its support" {
  expect "{Finding { rule: :range("tax", 0, 5), support: 12 }}" == "0 <= tax <= 5 (12 samples)"
  expect "{when("kind", "gift", :range("tax", 0, 0))}" == `when kind is "gift": tax = 0 (1 sample)`
}

test "a condition's category is quoted too" {
  expect "{when("kind", "a\"\n", :range("tax", 0, 0))}"
    == `when kind is "a\"\n": tax = 0 (1 sample)`
}

test "a mixed field is named" {
  expect "{MixedField { field: "zip" }}" == "the field zip has both integers and categories"
}

// What's found in a table of ten rows with two columns, where the second is the first plus one.
fn findings_with_headers(first: Str, second: Str) -> List<Text> {
  rows = List.filled_by(10, n => row_of([n, n + 1]))
  statements(miner.mine(rows, [first, second], (row, field) => row[Int(field == second)]))
}

test "a column with a blank header isn't left out of a relation" {
  expect findings_with_headers("", "id") == [`id = "" + 1`, `0 <= "" <= 9`]
  expect findings_with_headers("id", "") == [`"" = id + 1`, "0 <= id <= 9"]
}

test "a header can't be taken for a number or a sum" {
  expect findings_with_headers("2019", "2020") == [`"2020" = "2019" + 1`, `0 <= "2019" <= 9`]
  expect findings_with_headers("net - tax", "due")
    == [`due = "net - tax" + 1`, `0 <= "net - tax" <= 9`]
}

test "a name that's a plain word isn't quoted" {
  name = each("x", "_id", "line_2", "address.zip", "größe", "金額")
  expect "{Rule.range(name, 4, 4)}" == "{name} = 4"
}
