import miner { BadClock, MixedField, Options }

import ./rows { labeled, labeled_by, row_of }
import ./sheets { Sheet, two_vendors }

fn refusal_of(sheet: Sheet, clocks: List<List<Text>>) -> Text {
  _ = sheet.mine(Options { clocks }) catch e { return "{e}" }
  "it was mined"
}

fn no_samples() -> Sheet { Sheet { ..two_vendors(), rows: [] } }

test "a clock can't name an unknown field, even with no samples" {
  expect refusal_of(each(two_vendors(), no_samples()), [["issued", "dew"]])
    == "the field dew is on a clock, but isn't among the fields"
}

test "a field can't be on two clocks, even with no samples" {
  expect refusal_of(each(two_vendors(), no_samples()), [["issued", "due"], ["due"]])
    == "the field due is on more than one clock"
}

test "a field of categories can't be on a clock, even if nothing is searched" {
  expect refusal_of(two_vendors(), [["vendor"]])
    == "the field vendor is on a clock, but holds only categories"

  expect two_vendors()
    .mine(Options { clocks: [["vendor"]], min_support: 99, max_candidates: 0 }) fails BadClock {
      field: "vendor",
      fault: :holds_categories,
    }

  expect refusal_of(no_samples(), [["vendor"]]) == "it was mined"
}

test "a mixed field on a clock is refused as mixed" {
  var sheet = two_vendors()
  sheet.rows.push(row_of([1, 2, 3]))
  expect sheet.mine(Options { clocks: [["vendor"]] }) fails MixedField { field: "vendor" }
}

test "a mixed field is reported before a clock's categories, and an unknown name before any read" {
  sheet = Sheet {
    fields: ["vendor", "amount"],
    rows: [labeled("A", [1]), labeled_by(["B", "n/a"])],
  }

  expect sheet.mine(Options { clocks: [["vendor"]] }) fails MixedField { field: "amount" }

  var reads = 0
  expect miner.mine(
    sheet.rows,
    sheet.fields,
    (row, field) => {
      reads += 1
      sheet.cell(row, field)
    },
    Options { clocks: [["vendor"], ["dew"]] },
  ) fails BadClock { field: "dew", fault: :unknown_field }

  expect reads == 0
}

test "a repeated name and an empty clock aren't faults" {
  expect refusal_of(two_vendors(), [[], ["due", "issued", "due"], []]) == "it was mined"
}

fn expect_fault_in_any_order(clocks: List<List<Text>>, expected: BadClock) {
  sheet = Sheet { fields: ["d", "c", "b", "a"], rows: [labeled_by(["x", "y"], [1, 2])] }
  expect refusal_of(sheet, clocks) == "{expected}"
  expect refusal_of(sheet, clocks.reversed().map(names => names.reversed())) == "{expected}"
}

test "which fault is reported doesn't depend on the order of the clocks" {
  expect_fault_in_any_order([["z", "a"], ["a", "y"]], BadClock {
    field: "y",
    fault: :unknown_field,
  })

  expect_fault_in_any_order([["a", "b", "c"], ["a", "b"]], BadClock {
    field: "b",
    fault: :on_two_clocks,
  })

  expect_fault_in_any_order([["c"], ["d"]], BadClock { field: "d", fault: :holds_categories })
}
