// Makes tables that have plenty to find. Independent random values would almost never be related.

import miner { Options, Percentage, Value }
import random { Rng }

import ./rows { Row, cell, column_of, field_name, number, row_of }
import ./sheets { lettered }

pub data Trial { rows: List<Row>, options: Options }

// Each is described below, at the function that makes it.
pub type Kind = varied | repetitive | chained

// Every test gets its tables from this, so its call shows which ones it meets.
pub fn trial_for(
  seed: u32,
  kind: Kind,
  has_clocks: Bool = false,
  has_margin: Bool = false,
) -> Trial {
  var trial = match kind {
    :varied => varied_trial(seed)
    :repetitive => repetitive_trial(seed)
    :chained => chained_trial(seed)
  }

  if has_clocks { trial = trial.with_clocks(seed) }
  if has_margin { trial.options.margin = margin_for(seed) }
  trial
}

// Returns up to 150 rows, with up to three fields of categories and seven of integers in any order.
fn varied_trial(seed: u32) -> Trial {
  var rng = random.new(seed)
  height = 1 + rng.below(pick(edit rng, [4, 12, 40, 150]))

  var codes = List<List<Int>>(), numbers = List<List<Int>>()
  for _ in 0..rng.below(4) { codes.push(code_column(edit rng, height, codes)) }
  for _ in 0..1 + rng.below(7) {
    numbers.push(number_column(edit rng, height, codes, numbers))
  }

  var columns = codes.map(column => column.map(code => Value.category("k{code}")))
    + numbers.map(column => column.map(n => Value.integer(n)))

  rng.shuffle(edit columns)
  Trial {
    rows: List.filled_by(height, row => columns.map(column => column[row])),
    options: Options {
      min_support: 1 + rng.below(1 + height / 4),
      max_linear_fields: pick(edit rng, [0, 1, 2, 3, 3, 4, 5, 6, 7, 100]),
      max_categories: pick(edit rng, [0, 1, 3, 16, 16, 100]),
    },
  }
}

// The same, but most fields only repeat a few usual rows, as a vendor's amounts do.
fn repetitive_trial(seed: u32) -> Trial {
  var trial = varied_trial(seed), rng = random.new(seed +% 1)
  usual_rows = copy trial.rows.first_items(2 + rng.below(6))
  is_free = trial.rows[0].map(_ => rng.chance(0.2))
  for edit row in trial.rows {
    for at, value in usual_rows[rng.below(usual_rows.size)] {
      if not is_free[at] { row[at] = value }
    }
  }

  trial
}

// The integer fields, in some order, are a chain in the rows that have all three "in" categories.
// Each link also holds in one of those categories, or everywhere, and many are ties in the third,
// which lies within the other two. The cap may stop the search partway through a group.
fn chained_trial(seed: u32) -> Trial {
  var rng = random.new(seed)
  owners = List.filled_by(3 + rng.below(5), _ => rng.below(4))
  least_steps = owners.map(_ => rng.below(2) * rng.below(2))
  are_tied = least_steps.map(least => least == 0 and rng.chance(0.8))
  var order = List.filled_by(owners.size + 4, at => at)
  rng.shuffle(edit order)

  rows = List.filled_by(40, n => {
    is_in = [n % 5 is 0 | 1 | 2, n % 5 is 0 | 1 | 3, n % 5 == 0, true]
    var numbers: List<Int> = [rng.below(1000)]
    for link, owner in owners {
      step = if is_in[2] and are_tied[link] {
        0
      } else if is_in[owner] {
        least_steps[link] + rng.below(5)
      } else {
        rng.between(-40, 5)
      }

      numbers.push(numbers[link] + step)
    }

    values =
      is_in[..3].map(flag => Value.category(if flag { "in" } else { "out" })) + row_of(numbers)
    order.map(at => values[at])
  })

  var options = Options { min_support: 5, max_linear_fields: pick(edit rng, [0, 2, 3]) }
  if rng.chance(0.3) {
    options.max_candidates = lettered(rows).mine(options).candidates_tried - rng.below(25)
  }

  Trial { rows, options }
}

// Puts most of the integer fields on up to three clocks.
fn Trial.with_clocks(self, seed: u32) -> Trial {
  var rng = random.new(seed +% 2), rows = @rows
  var clocks = List.filled(1 + rng.below(3), List<Text>())
  for field in List.filled_by(rows[0].size, field_name) {
    if cell(rows[0], field) is :integer(_) and rng.chance(0.75) {
      clocks[rng.below(clocks.size)].push(field)
    }
  }

  // Adding one of a clock's fields to the rest makes balanced relations of any that they were in.
  for edit clock in clocks {
    rng.shuffle(edit clock)
    if clock.is_empty() or rng.chance(0.3) { continue }
    for edit row in rows {
      for field in clock[1..] {
        row[column_of(field)] = :integer(number(row, field) +% number(row, clock[0]))
      }
    }
  }

  Trial { rows, options: Options { ..@options, clocks } }
}

// It may be anything from 1% to the most there can be.
pub fn margin_for(seed: u32) -> Percentage {
  var rng = random.new(seed +% 3)
  1 + rng.below(pick(edit rng, [3, 30, 30, 300, Int.max_value()]))
}

// One sample with a few of another's values, or with numbers that are off by one.
pub fn nearly_a_sample(edit rng: Rng, rows: [Row]) -> Row {
  other = rows[rng.below(rows.size)]
  var row = rows[rng.below(rows.size)]
  for _ in 0..1 + rng.below(3) {
    at = rng.below(row.size)
    row[at] = if row[at] is :integer(n) and rng.chance(0.5) {
      :integer(n +% rng.between(-1, 1))
    } else {
      other[at]
    }
  }

  row
}

fn pick(edit rng: Rng, choices: [Int]) -> Int { choices[rng.below(choices.size)] }

// Half of the later fields merge an earlier one's categories, as countries do cities.
fn code_column(edit rng: Rng, height: Size, earlier: [List<Int>]) -> List<Int> {
  if rng.chance(0.5) and rng.choice(earlier) is some(finer) {
    merged = 1 + rng.below(3)
    return finer.map(code => code / merged)
  }

  count = pick(edit rng, [1, 2, 2, 3, 5, 8, 24])
  List.filled_by(height, _ => rng.below(count))
}

// A field may follow one pattern in a category, and another in the rest of the rows.
fn number_column(
  edit rng: Rng,
  height: Size,
  codes: [List<Int>],
  earlier: [List<Int>],
) -> List<Int> {
  usual = pattern(edit rng, height, earlier)
  if rng.chance(0.7) { return usual }
  condition = rng.choice(codes) else return usual
  special = pattern(edit rng, height, earlier)
  List.filled_by(height, row => if condition[row] == 0 { special[row] } else { usual[row] })
}

const extremes = [Int.min_value(), Int.min_value() + 1, -1, 0, 1 << 62, Int.max_value()]

// The sums wrap around on purpose, which leaves a relation that's only nearly true.
fn pattern(edit rng: Rng, height: Size, earlier: [List<Int>]) -> List<Int> {
  offset = rng.between(-5, 5)
  var values = List.filled(height, offset)
  match rng.below(12) {
    0 => {}
    1 => for edit value in values { value = pick(edit rng, extremes) }
    2 => if rng.choice(earlier) is some(lower) {
      least_step = rng.below(2)
      values = lower.map(n => n +% least_step +% rng.below(4))
    }
    3..=6 if earlier.size > 0 => for column in earlier {
      weight = rng.between(-3, 3)
      for row, n in column { values[row] = values[row] +% weight *% n }
    }
    else => {
      spread = pick(edit rng, [2, 10, 1000])
      for edit value in values { value += rng.below(spread) }
    }
  }

  values
}
