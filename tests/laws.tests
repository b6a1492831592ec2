// The rules in NOTES.md, tried on generated samples with any Ints and any options.

import json
import miner { Options, Percentage }
import random

import ./rows { Row, cell, labeled_by, row_of }
import ./sheets { lettered }
import ./tables { Kind, margin_for, nearly_a_sample, trial_for }

type Label = red | green | blue
type Few = Int where 0 <= it <= 5

data Sample { first: Label, second: Label, x: Int, y: Int, z: Few }
type Samples = List<Sample> where it.size <= 24

// The last field is a sum, unless that wraps around.
fn Sample.row(self) -> Row {
  labeled_by([@first.name, @second.name], [@x, @y, @z, @x +% @z])
}

data Settings {
  extra_support: Few,
  max_candidates: u8,
  max_linear_fields: Few,
  max_categories: Few,
  keep_redundant: Bool,
  margin: Percentage?,
}

fn Settings.options(self) -> Options {
  Options {
    min_support: 1 + @extra_support,
    max_candidates: @max_candidates,
    max_linear_fields: @max_linear_fields,
    max_categories: @max_categories,
    keep_redundant: @keep_redundant,
    margin: @margin else 0,
  }
}

test "no sample is flagged, and support counts the samples that a finding judges" (
  samples: Samples,
  settings: Settings,
) {
  rows = samples.map(sample => sample.row())
  findings = lettered(rows).mine(settings.options()).findings
  for row in rows { expect miner.violations(findings, row, cell).is_empty() }

  for finding in findings {
    expect finding.support == rows.count(row => finding.check(row, cell) == :holds)
    expect finding.support >= settings.options().min_support
  }
}

// Comparing the JSON also compares the order of each Set, which == ignores.
test "shuffling the samples changes nothing" (samples: Samples, settings: Settings, seed: u32) {
  var rows = samples.map(sample => sample.row()), rng = random.new(seed)
  before = lettered(rows).mine(settings.options())
  rng.shuffle(edit rows)
  after = lettered(rows).mine(settings.options())
  expect after == before and json.encode(after.findings) == json.encode(before.findings)
}

test "shuffling a larger table changes nothing, wherever the cap stops the search" (seed: u32) {
  trial = trial_for(seed, each(Kind.varied, Kind.repetitive), has_clocks: each(false, true))
  var rows = copy trial.rows, rng = random.new(seed)
  rng.shuffle(edit rows)
  options = Options {
    ..trial.options,
    max_candidates: each(rng.below(200), Int.max_value()),
    keep_redundant: each(false, true),
  }

  before = lettered(trial.rows).mine(options)
  after = lettered(rows).mine(options)
  expect after == before and json.encode(after.findings) == json.encode(before.findings)
}

test "a report is complete just when its cap was enough" (samples: Samples, settings: Settings) {
  rows = samples.map(sample => sample.row())
  capped = lettered(rows).mine(settings.options())
  full = lettered(rows).mine(Options { ..settings.options(), max_candidates: Int.max_value() })
  expect capped.candidates_tried == min(full.candidates_tried, settings.max_candidates)
  expect capped.is_complete == (full.candidates_tried <= settings.max_candidates)
  if capped.is_complete { expect capped == full }
}

test "dropping what's redundant doesn't change which records are flagged" (seed: u32) {
  trial =
    trial_for(seed, each(Kind.all), has_clocks: each(false, true), has_margin: each(false, true))
  kept = lettered(trial.rows).mine(trial.options).findings
  all = lettered(trial.rows).mine(Options { ..trial.options, keep_redundant: true }).findings
  expect kept == all.filter(finding => kept.has(finding))

  var rng = random.new(seed)
  for _ in 0..100 {
    row = nearly_a_sample(edit rng, trial.rows)
    expect miner.violations(kept, row, cell).is_empty()
      == miner.violations(all, row, cell).is_empty()
  }
}

test "a larger margin flags no more, and changes nothing in the search" (seed: u32) {
  trial = trial_for(seed, :varied, has_clocks: each(false, true))
  var rng = random.new(seed)
  options = Options { ..trial.options, max_candidates: each(rng.below(200), Int.max_value()) }
  margins = [0, 1 + rng.below(20), margin_for(seed)].sorted()
  reports = margins.map(margin => lettered(trial.rows).mine(Options { ..options, margin }))
  for report in reports {
    expect report.candidates_tried == reports[0].candidates_tried
    expect report.is_complete == reports[0].is_complete
  }

  for _ in 0..100 {
    row = nearly_a_sample(edit rng, trial.rows)
    passes = reports.map(report => miner.violations(report.findings, row, cell).is_empty())
    expect passes.is_sorted()
  }
}

test "a negative amount is flagged whatever the margin, if no sample had one" (
  amounts: List<u32>,
  margin: Percentage,
) {
  sign = each(1, -1)
  rows = (amounts + [7]).map(amount => row_of([sign * amount]))
  findings = lettered(rows).mine(Options { min_support: 1, margin }).findings
  expect miner.violations(findings, row_of([-sign]), cell).size == 1
}
