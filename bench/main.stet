// Times the miner on tables of several shapes, and a Checker on a batch. The wide tables reach the
// default cap.

import miner { Checker, Options, Value }
import random { Rng }

// `make` is given a row and a column.
fn time(
  title: Str,
  rows: Size,
  width: Size,
  make: fn(Int, Int) -> Value,
  options: Options = Options {},
) {
  names = List.filled_by(width, column => "{column}")
  samples = List.filled_by(rows, row => row)
  start = Clock.monotonic()
  report = miner.mine(
    samples,
    names,
    (row, field) => make(row, field.to_int() else panic("each name is a number")),
    options,
  )

  elapsed = Clock.monotonic() - start
  relations = report.findings.count(finding => finding.rule is :linear(..))
  Console.print(
    "{title}, {rows} x {width}: {report.findings.size} findings ({relations} linear) from {report.candidates_tried} candidates in {elapsed.ms()} ms"
  )
}

fn main() {
  var rng = random.new(1)
  time("many samples", 1_000_000, 12, (row, column) => match column {
    0..=2 => :category("c{rng.below(8)}")
    3 => :integer(row % 1000)
    4 => :integer(row % 77)
    5 => :integer(row % 1000 + row % 77)
    else => :integer(rng.below(1_000_000))
  })

  time("many groups", 100_000, 8, (row, column) => if column == 0 {
    :category("c{row / 10}")
  } else {
    :integer(rng.below(1000))
  })

  time("long lists", 300_000, 2, (row, _) => :category("c{row / 10}"), Options {
    max_categories: 1_000_000,
  })

  time("huge noise", 1000, 200, (_, _) => :integer(rng.below(Int.max_value())))
  time("all ordered", 100, 1400, (_, column) => :integer(column * 10 + rng.below(15)))
  time("all equal", 100, 1000, (row, _) => :integer(row))
  time(
    "every triple related",
    100,
    200,
    (row, column) => :integer(row * column + row * row % 13 * column * column),
  )

  // Each pair has three points. With only two, its relation would be withheld, and never pruned.
  slopes = List.filled_by(1400, _ => rng.below(Int.max_value() / 2))
  time("every pair related", 10, slopes.size, (row, column) => :integer(row % 3 * slopes[column]))

  // Apart from a row's number, each field has a few usual amounts, so every relation is withheld.
  for (points, width) in [(3, 100), (6, 20)] {
    amounts = List.filled_by(points * width, _ => rng.below(1_000_000))
    time(
      "{points} usual amounts",
      100_000,
      width,
      (row, column) => :integer(
        if column == 0 { row } else { amounts[row % points * width + column] }
      ),
      Options { max_linear_fields: points },
    )
  }

  time_clocks(edit rng)
  time_margins(edit rng)
  time_chains(edit rng)
  time_a_batch(edit rng)
}

fn one_clock(first: Size, count: Size) -> Options {
  Options { clocks: [List.filled_by(count, n => "{first + n}")] }
}

fn time_clocks(edit rng: Rng) {
  time(
    "many dated samples",
    1_000_000,
    12,
    (row, column) => if column < 3 {
      :category("c{rng.below(8)}")
    } else {
      :integer(row + column * 100 + rng.below(90))
    },
    one_clock(3, 9),
  )

  time(
    "all gaps",
    100,
    1400,
    (row, column) => :integer(row + column * 10 + rng.below(15)),
    one_clock(0, 1400),
  )
  time("all fixed gaps", 100, 1000, (row, column) => :integer(row + column), one_clock(0, 1000))

  delays = List.filled_by(300, _ => rng.below(1_000_000))
  time(
    "3 usual delays",
    100_000,
    100,
    (row, column) => :integer(row + delays[row % 3 * 100 + column]),
    one_clock(0, 100),
  )
}

// Wider bounds imply less, so pruning has to look further for each finding.
fn time_margins(edit rng: Rng) {
  wide = Options { margin: 200 }
  time(
    "many groups with a margin",
    100_000,
    8,
    (row, column) => if column == 0 { :category("c{row / 10}") } else { :integer(rng.below(1000)) },
    wide,
  )

  time(
    "all ordered with a margin",
    100,
    1400,
    (_, column) => :integer(column * 10 + rng.below(15)),
    Options { margin: 100_000 },
  )

  slopes = List.filled_by(1400, _ => rng.below(Int.max_value() / 16))
  time(
    "every pair related with a margin",
    10,
    slopes.size,
    (row, column) => :integer((1 + row % 3) * slopes[column]),
    Options { margin: 10 },
  )

  time(
    "all gaps with a margin",
    100,
    1400,
    (row, column) => :integer(row + column * 10 + rng.below(15)),
    Options { ..one_clock(0, 1400), margin: 100_000 },
  )
}

// Each field is below all those of the next layer, so a search for a chain would have far to go.
fn time_chains(edit rng: Rng) {
  for layers in [3, 14] {
    time(
      "{layers} ordered layers",
      40,
      1400,
      (row, column) => :integer(row * 100_000 + column % layers * 100 + rng.below(100)),
    )
  }
}

data Invoice { vendor: Text, net: Int, tax: Int, fee: Int, weight: Int, count: Int }

const fields: List<Text> = ["vendor", "net", "tax", "fee", "weight", "count"]

fn field_of(invoice: Invoice, field: Str) -> Value {
  match field {
    "vendor" => :category(invoice.vendor)
    "net" => :integer(invoice.net)
    "tax" => :integer(invoice.tax)
    "fee" => :integer(invoice.fee)
    "weight" => :integer(invoice.weight)
    "count" => :integer(invoice.count)
    else => panic("an invoice has no field {field}")
  }
}

fn time_a_batch(edit rng: Rng) {
  invoices = List.filled_by(200_000, n => Invoice {
    vendor: "V{n / 20}",
    net: rng.below(1_000_000),
    tax: rng.below(1_000_000),
    fee: rng.below(1_000_000),
    weight: rng.below(1_000_000),
    count: rng.below(1_000_000),
  })

  findings = miner.mine(invoices, fields, field_of).findings
  start = Clock.monotonic()
  checker = Checker(findings)
  flagged = invoices.count(invoice => not checker.violations(invoice, field_of).is_empty())
  elapsed = Clock.monotonic() - start
  Console.print(
    "a batch of {invoices.size}: {flagged} flagged by {findings.size} findings in {elapsed.ms()} ms"
  )
}
