// Times the miner on tables of several shapes, and a Checker on a batch. The wide tables reach the
// default cap. Each table has its own random numbers, so adding one leaves the others as they were.

import miner { Checker, Options, Percentage, Value }
import random

fn main() {
  // Tall tables
  many_samples()
  many_groups()
  long_lists()

  // Orderings
  all_ordered()
  ordered_layers(3)
  ordered_layers(14)

  // Linear relations
  huge_noise()
  all_equal()
  every_pair_related(least_multiple: 0, steepest: Int.max_value() / 2)
  every_triple_related()
  usual_amounts(points: 3, width: 100)
  usual_amounts(points: 6, width: 20)

  // Clocks
  many_dated_samples()
  all_gaps()
  all_fixed_gaps()
  usual_delays()

  // Margins. Wider bounds imply less, so pruning has to look further for each finding.
  many_groups(margin: 200)
  all_ordered(margin: 100_000)
  all_gaps(margin: 100_000)

  // These ranges keep clear of zero and of the largest Int, where a margin would stop.
  every_pair_related(least_multiple: 1, steepest: Int.max_value() / 16, margin: 10)

  // Checking
  a_batch()
}

// `make` is given a row and a column.
fn time(
  title: Str,
  rows: Size,
  width: Size,
  make: fn(Int, Int) -> Value,
  options: Options = Options {},
) {
  names = List.filled_by(width, column => "{column}")
  samples = List.filled_by(rows, row => row)
  start = Clock.monotonic()
  report = miner.mine(
    samples,
    names,
    (row, field) => make(row, field.to_int() else panic("each name is a number")),
    options,
  )

  elapsed = Clock.monotonic() - start
  relations = report.findings.count(finding => finding.rule is :linear(..))
  margin: Text = if options.margin == 0 { "" } else { " with a margin" }
  Console.print(
    "{title}{margin}, {rows} x {width}: {report.findings.size} findings ({relations} linear) from {report.candidates_tried} candidates in {elapsed.ms()} ms"
  )
}

fn many_samples() {
  var rng = random.new(1)
  time("many samples", 1_000_000, 12, (row, column) => match column {
    0..=2 => :category("c{rng.below(8)}")
    3 => :integer(row % 1000)
    4 => :integer(row % 77)
    5 => :integer(row % 1000 + row % 77)
    else => :integer(rng.below(1_000_000))
  })
}

fn many_groups(margin: Percentage = 0) {
  var rng = random.new(1)
  time(
    "many groups",
    100_000,
    8,
    (row, column) => if column == 0 { :category("c{row / 10}") } else { :integer(rng.below(1000)) },
    Options { margin },
  )
}

fn long_lists() {
  time("long lists", 300_000, 2, (row, _) => :category("c{row / 10}"), Options {
    max_categories: 1_000_000,
  })
}

fn all_ordered(margin: Percentage = 0) {
  var rng = random.new(1)
  time("all ordered", 100, 1400, (_, column) => :integer(column * 10 + rng.below(15)), Options {
    margin,
  })
}

// Each field is below all those of the next layer, so a search for a chain would have far to go.
fn ordered_layers(layers: Int) {
  var rng = random.new(1)
  time(
    "{layers} ordered layers",
    40,
    1400,
    (row, column) => :integer(row * 100_000 + column % layers * 100 + rng.below(100)),
  )
}

fn huge_noise() {
  var rng = random.new(1)
  time("huge noise", 1000, 200, (_, _) => :integer(rng.below(Int.max_value())))
}

fn all_equal() { time("all equal", 100, 1000, (row, _) => :integer(row)) }

// Each pair has three points. With only two, its relation would be withheld, and never pruned.
fn every_pair_related(least_multiple: Int, steepest: Int, margin: Percentage = 0) {
  var rng = random.new(1)
  slopes = List.filled_by(1400, _ => rng.below(steepest))
  time(
    "every pair related",
    10,
    slopes.size,
    (row, column) => :integer((least_multiple + row % 3) * slopes[column]),
    Options { margin },
  )
}

fn every_triple_related() {
  time(
    "every triple related",
    100,
    200,
    (row, column) => :integer(row * column + row * row % 13 * column * column),
  )
}

// Apart from a row's number, each field has a few usual amounts, so every relation is withheld.
fn usual_amounts(points: Size, width: Size) {
  var rng = random.new(1)
  amounts = List.filled_by(points * width, _ => rng.below(1_000_000))
  time(
    "{points} usual amounts",
    100_000,
    width,
    (row, column) => :integer(
      if column == 0 { row } else { amounts[row % points * width + column] }
    ),
    Options { max_linear_fields: points },
  )
}

fn one_clock(first: Size, count: Size) -> Options {
  Options { clocks: [List.filled_by(count, n => "{first + n}")] }
}

fn many_dated_samples() {
  var rng = random.new(1)
  time(
    "many dated samples",
    1_000_000,
    12,
    (row, column) => if column < 3 {
      :category("c{rng.below(8)}")
    } else {
      :integer(row + column * 100 + rng.below(90))
    },
    one_clock(3, 9),
  )
}

fn all_gaps(margin: Percentage = 0) {
  var rng = random.new(1)
  time(
    "all gaps",
    100,
    1400,
    (row, column) => :integer(row + column * 10 + rng.below(15)),
    Options { ..one_clock(0, 1400), margin },
  )
}

fn all_fixed_gaps() {
  time("all fixed gaps", 100, 1000, (row, column) => :integer(row + column), one_clock(0, 1000))
}

fn usual_delays() {
  var rng = random.new(1)
  delays = List.filled_by(300, _ => rng.below(1_000_000))
  time(
    "3 usual delays",
    100_000,
    100,
    (row, column) => :integer(row + delays[row % 3 * 100 + column]),
    one_clock(0, 100),
  )
}

data Invoice { vendor: Text, net: Int, tax: Int, fee: Int, weight: Int, count: Int }

const fields: List<Text> = ["vendor", "net", "tax", "fee", "weight", "count"]

fn field_of(invoice: Invoice, field: Str) -> Value {
  match field {
    "vendor" => :category(invoice.vendor)
    "net" => :integer(invoice.net)
    "tax" => :integer(invoice.tax)
    "fee" => :integer(invoice.fee)
    "weight" => :integer(invoice.weight)
    "count" => :integer(invoice.count)
    else => panic("an invoice has no field {field}")
  }
}

fn a_batch() {
  var rng = random.new(1)
  invoices = List.filled_by(200_000, n => Invoice {
    vendor: "V{n / 20}",
    net: rng.below(1_000_000),
    tax: rng.below(1_000_000),
    fee: rng.below(1_000_000),
    weight: rng.below(1_000_000),
    count: rng.below(1_000_000),
  })

  findings = miner.mine(invoices, fields, field_of).findings
  start = Clock.monotonic()
  checker = Checker(findings)
  flagged = invoices.count(invoice => not checker.violations(invoice, field_of).is_empty())
  elapsed = Clock.monotonic() - start
  Console.print(
    "a batch of {invoices.size}: {flagged} flagged by {findings.size} findings in {elapsed.ms()} ms"
  )
}
