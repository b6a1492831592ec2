// Moves make no difference, on generated tables with any Ints and any options.

import json
import miner { Options }
import random { Rng }

import ./rows { Row, cell, column_of, number }
import ./sheets { lettered }
import ./tables { Kind, nearly_a_sample, trial_for }

// Moves each clock by an amount of its own, which is often as far as an Int can go.
fn moved(edit rng: Rng, row: Row, clocks: [List<Text>]) -> Row {
  var after = row
  for clock in clocks {
    values = clock.map(field => i128(number(row, field))).sorted()
    if values.is_empty() { continue }

    least = Int.min_value() - values[0]
    most = Int.max_value() - values[values.size - 1]
    amount = [least, most, max(least, -rng.below(1000)), min(most, rng.below(1000))][rng.below(4)]
    for field in clock {
      after[column_of(field)] = :integer(Int(amount + number(row, field)))
    }
  }

  after
}

test "moving each sample by its own amount changes nothing in the report" (seed: u32) {
  trial = trial_for(
    seed,
    each(Kind.varied, Kind.repetitive),
    has_clocks: true,
    has_margin: each(false, true),
  )
  var rng = random.new(seed)
  options = Options {
    ..trial.options,
    max_candidates: each(rng.below(200), Int.max_value()),
    keep_redundant: each(false, true),
  }

  before = lettered(trial.rows).mine(options)
  after = lettered(trial.rows.map(row => moved(edit rng, row, options.clocks))).mine(options)
  expect after == before and json.encode(after.findings) == json.encode(before.findings)
}

test "moving a record changes no verdict, and no sample is flagged" (seed: u32) {
  trial = trial_for(
    seed,
    each(Kind.varied, Kind.repetitive),
    has_clocks: true,
    has_margin: each(false, true),
  )
  findings = lettered(trial.rows).mine(Options { ..trial.options, keep_redundant: true }).findings
  for row in trial.rows { expect miner.violations(findings, row, cell).is_empty() }

  var rng = random.new(seed)
  for _ in 0..20 {
    before = nearly_a_sample(edit rng, trial.rows)
    after = moved(edit rng, before, trial.options.clocks)
    for finding in findings {
      expect finding.check(after, cell) == finding.check(before, cell)
    }
  }
}

test "reordering the clocks, repeating names and adding an empty one changes nothing" (seed: u32) {
  trial = trial_for(seed, each(Kind.varied, Kind.repetitive), has_clocks: true)
  var clocks = trial.options.clocks.reversed().map(clock => clock.reversed() + clock)
  clocks.insert(0, [])
  options = Options { ..trial.options, keep_redundant: each(false, true) }
  expect lettered(trial.rows).mine(Options { ..options, clocks })
    == lettered(trial.rows).mine(options)
}

test "clocks don't change where the cap stops the search" (seed: u32, max_candidates: u8) {
  trial = trial_for(seed, :varied, has_clocks: true)
  with_clocks = lettered(trial.rows).mine(Options { ..trial.options, max_candidates })
  without = lettered(trial.rows).mine(Options { ..trial.options, max_candidates, clocks: [] })
  expect with_clocks.candidates_tried == without.candidates_tried
  expect with_clocks.is_complete == without.is_complete
}
