// What's found of the fields on a clock.

import miner { Options }

import ./rows { row_of }
import ./sheets { Sheet, two_vendors }

fn twelve(fields: List<Text>, make: fn(Int) -> List<Int>) -> Sheet {
  Sheet { fields, rows: List.filled_by(12, i => row_of(make(i))) }
}

const terms = [14, 30, 60]

fn numbered_invoices() -> Sheet {
  twelve(["issued", "due", "number"], i => [10 * i, 10 * i + terms[i % 3], 500 + i])
}

const dates = Options { clocks: [["issued", "due"]] }
const dates_and_number = Options { clocks: [["issued", "due"], ["number"]] }

test "a clock's fields get a gap and no ranges, and are only ordered against each other" {
  expect numbered_invoices()
      .lines(Options { ..dates_and_number, keep_redundant: true, max_linear_fields: 0 })
    == ["14 <= due - issued <= 60 (12 samples)", "issued < due (12 samples)"]
}

test "a gap belongs to its pair's candidate" {
  (cap, gaps) = each((3, 0), (4, 1))
  report = numbered_invoices().mine(Options { ..dates_and_number, max_candidates: cap })
  expect report.findings.count(finding => finding.rule is :gap(..)) == gaps
  expect not report.is_complete
}

test "a category has gaps of its own" {
  expect two_vendors()
      .lines(Options { ..dates, keep_redundant: true })
      .filter(line => line.contains("due - issued"))
    == [
      "14 <= due - issued <= 60 (20 samples)",
      `when vendor is "A": due - issued = 30 (10 samples)`,
      `when vendor is "B": 14 <= due - issued <= 60 (10 samples)`,
    ]
}

test "a field on a clock gets no range, even if it's constant" {
  expect twelve(["a"], _ => [7]).lines(Options { clocks: [["a"]], keep_redundant: true }) == []
}
