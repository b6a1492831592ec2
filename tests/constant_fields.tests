// Fields that hold one category in every sample, as a currency or a company does.

import miner { Options, Value }
import random

import ./rows { Row, labeled, labeled_by, row_of }
import ./sheets { Sheet, lettered }
import ./tables { trial_for }

fn sale(currency: Str, kind: Str, tax: Int) -> Row { labeled_by([currency, kind], [tax]) }

fn euro_sales() -> Sheet {
  Sheet {
    fields: ["currency", "kind", "tax"],
    rows: List.filled_by(10, i => sale("EUR", "domestic", i + 1))
      + List.filled(10, sale("EUR", "export", 0)),
  }
}

const euro_findings: List<Text> = [
  `currency is "EUR" (20 samples)`,
  `kind is one of "domestic", "export" (20 samples)`,
  "0 <= tax <= 10 (20 samples)",
  `when kind is "domestic": 1 <= tax <= 10 (10 samples)`,
  `when kind is "export": tax = 0 (10 samples)`,
]

test "a category that every sample has uses no candidates as a condition" {
  options = each(Options {}, Options { max_candidates: 7 })
  report = euro_sales().mine(options)
  expect report.is_complete and report.candidates_tried == 7
  expect euro_sales().lines(options) == euro_findings
  expect euro_sales().broken_by(sale("EUR", "export", 5), options) == euro_findings[4..]
}

test "with one candidate too few, only the last finding is lost" {
  options = Options { max_candidates: 6 }
  expect euro_sales().lines(options) == euro_findings[..4]
  expect not euro_sales().mine(options).is_complete
}

test "a category that every sample has is no condition, even with keep_redundant" {
  expect euro_sales().lines(Options { keep_redundant: true })
    == euro_findings[..3] + [
      `when kind is "domestic": currency is "EUR" (10 samples)`,
      euro_findings[3],
      `when kind is "export": currency is "EUR" (10 samples)`,
      euro_findings[4],
    ]
}

test "a category that one sample lacks is still a condition" {
  sheet = Sheet { ..euro_sales(), rows: euro_sales().rows + [sale("USD", "domestic", 50)] }
  expect sheet.mine().candidates_tried == 9
  expect sheet.lines().has(`when currency is "EUR": 0 <= tax <= 10 (20 samples)`)
}

test "a category that every sample has comes before lists of several, wherever it's named" {
  sheet = Sheet {
    fields: ["kind", "currency", "tax"],
    rows: euro_sales().rows.map(row => [row[1], row[0], row[2]]),
  }

  expect sheet.lines() == euro_findings
}

test "five fields that never vary don't crowd out a wide table's conditional rules" {
  var rng = random.new(1)
  sheet = Sheet {
    fields: ["tax"] + List.filled_by(99, n => "f{n}") + ["kind"] + List.filled_by(5, n => "c{n}"),
    rows: List.filled_by(60, n => {
      (kind, tax) = if n < 20 { ("export", 0) } else { ("domestic", rng.below(1_000_000)) }
      row_of([tax] + List.filled_by(99, _ => rng.below(1_000_000)))
        + labeled(kind, [])
        + List.filled(5, Value.category("x"))
    }),
  }

  report = sheet.mine()
  expect report.is_complete and report.candidates_tried == 500_266
  expect report.findings.any(found => "{found}" == `when kind is "export": tax = 0 (20 samples)`)
}

test "adding such a field to any table adds just its own list, for one candidate each" (seed: u32) {
  trial = trial_for(seed, :varied, has_clocks: each(false, true))
  options = Options { ..trial.options, max_categories: 16, keep_redundant: true }
  var sheet = lettered(trial.rows)
  before = sheet.mine(options)

  at = seed % (sheet.fields.size + 1)
  sheet.fields.insert(at, "currency")
  for edit row in sheet.rows { row.insert(at, :category("EUR")) }
  after = sheet.mine(options)

  others = after.findings.filter(finding => finding.rule is not :one_of("currency", _))
  expect others == before.findings
  expect after.candidates_tried - before.candidates_tried == after.findings.size - others.size
}
