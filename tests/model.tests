// Compares the miner with a plain model in a world that's small enough to try every record.

import miner { Options }

import ./rows { Row, cell, field_name, labeled_by }
import ./sheets { Sheet }

type Label = red | green | blue
type Small = Int where 0 <= it <= 3
type Threshold = Int where 1 <= it <= 3
type Margin = Int where 1 <= it <= 250

data Sample { first: Label, second: Label, numbers: [Small; 3] }
type Samples = List<Sample> where it.size <= 10

fn Sample.row(self) -> Row {
  labeled_by([@first.name, @second.name], @numbers.map(n => n))
}

type Vector = [Int; 3]

type ClockName = date | counter

// The clock that each of the three numbers is on.
type Clocks = [ClockName?; 3]

// What moving a clock by 1 adds to each number.
fn step_of(clocks: Clocks, name: ClockName) -> Vector {
  [Int(clocks[0] == name), Int(clocks[1] == name), Int(clocks[2] == name)]
}

fn is_balanced(weights: Vector, clocks: Clocks) -> Bool {
  ClockName.all.all(name => [0, 1, 2].sum(axis => weights[axis] * step_of(clocks, name)[axis]) == 0)
}

// Moves leave just the numbers that are on no clock, and the differences within each clock.
fn Sample.point(self, axes: [Int], clocks: Clocks) -> List<Int> {
  axes.flat_map(i => if clocks[i] is not none {
    axes.filter(j => clocks[j] == clocks[i]).map(j => @numbers[i] - @numbers[j])
  } else {
    [Int(@numbers[i])]
  })
}

fn cross(u: Vector, v: Vector) -> Vector {
  [u[1] * v[2] - u[2] * v[1], u[2] * v[0] - u[0] * v[2], u[0] * v[1] - u[1] * v[0]]
}

fn Sample.weighed(self, weights: Vector) -> Int {
  weights[0] * @numbers[0] + weights[1] * @numbers[1] + weights[2] * @numbers[2]
}

// In three dimensions, every relation is a sum of ones whose weights are the cross product of two
// axes, moves or steps between samples.
fn constant_weights(group: [Sample], clocks: Clocks) -> Set<Vector> {
  var directions: List<Vector> = [[1, 0, 0], [0, 1, 0], [0, 0, 1]]
  for name in ClockName.all { directions.push(step_of(clocks, name)) }
  for sample in group {
    (to, from) = (sample.numbers, group[0].numbers)
    directions.push([to[0] - from[0], to[1] - from[1], to[2] - from[2]])
  }

  Set.of(directions.flat_map(u => directions.map(v => cross(u, v))))
    .filter(weights => group.all(sample => sample.weighed(weights) == group[0].weighed(weights)))
}

fn weighted_axes(weights: Vector) -> List<Int> { [0, 1, 2].filter(axis => weights[axis] != 0) }

// A relation has to be balanced, need all of its fields, and have weights of one size or more
// points than fields.
fn reported_weights(group: [Sample], clocks: Clocks) -> Set<Vector> {
  constant = constant_weights(group, clocks)
    .filter(weights => weights != [0, 0, 0] and is_balanced(weights, clocks))
  related = Set.of(constant.keys().map(weighted_axes))
  constant.filter(weights => {
    axes = weighted_axes(weights)
    points = Set.of(group.map(sample => sample.point(axes, clocks)))
    is_plain = axes.all(axis => weights[axis].abs() == weights[axes[0]].abs())
    (is_plain or points.size > axes.size)
      and not related.any(fewer => fewer.size < axes.size and fewer.all(axis => axes.has(axis)))
  })
}

// Several labels that were each seen once say nothing about the next.
fn is_expected(label: Label, seen: [Label], copies: Int) -> Bool {
  seen.has(label)
    or (seen.size >= 2 and seen.all(one => copies * seen.count(other => other == one) == 1))
}

// Whether n is above all of the values, and too far above or on the other side of zero. A step is
// allowed if it starts within the margin, which is what rounding up comes to.
fn is_too_high(n: Int, values: [Int], margin: Int) -> Bool {
  sorted = values.sorted()
  (low, high) = (sorted[0], sorted[sorted.size - 1])
  n > high and (100 * (n - 1 - high) >= margin * (high - low) or high <= 0 < n)
}

// Whether a record obeys every list, range, gap, ordering and relation that all of the group does.
fn fits(record: Sample, group: [Sample], copies: Int, clocks: Clocks, margin: Int) -> Bool {
  if not is_expected(record.first, group.map(sample => sample.first), copies) { return false }
  if not is_expected(record.second, group.map(sample => sample.second), copies) { return false }

  for i, n in record.numbers {
    values = group.map(sample => Int(sample.numbers[i]))
    if clocks[i] is none and is_too_high(n, values, margin) { return false }
    if clocks[i] is none and is_too_high(-n, values.map(value => -value), margin) { return false }

    for j, m in record.numbers {
      if clocks[i] != clocks[j] { continue }
      differences = group.map(sample => sample.numbers[i] - sample.numbers[j])
      if clocks[i] is not none and is_too_high(n - m, differences, margin) { return false }

      if n >= m and group.all(sample => sample.numbers[i] < sample.numbers[j]) { return false }
      if n > m and group.all(sample => sample.numbers[i] <= sample.numbers[j]) { return false }
    }
  }

  reported_weights(group, clocks)
    .all(weights => record.weighed(weights) == group[0].weighed(weights))
}

fn is_usual(
  record: Sample,
  samples: [Sample],
  min_support: Int,
  copies: Int,
  clocks: Clocks,
  margin: Int,
) -> Bool {
  groups = [
    copy samples,
    samples.filter(sample => sample.first == record.first),
    samples.filter(sample => sample.second == record.second),
  ]

  groups.all(group => group.size < min_support or fits(record, group, copies, clocks, margin))
}

fn every_record() -> List<Sample> {
  var records = List<Sample>()
  for first in Label.all {
    for second in Label.all {
      for n in 0..64 {
        records.push(Sample { first, second, numbers: [n / 16, n / 4 % 4, n % 4] })
      }
    }
  }

  records
}

// Repeating each sample raises the support, and gives every list a repeat, but adds no points.
test "the findings flag just the records that break a rule of the samples" (
  samples: Samples,
  min_support: Threshold,
  some_clocks: Clocks,
  some_margin: Margin,
) {
  set_time_limit(120s)
  (copies, margin) = each((1, 0), (100, 0), (1, Int(some_margin)))
  rows = samples.flat_map(sample => List.filled(copies, sample.row()))
  clocks: Clocks = if each(false, true) { some_clocks } else { [none, none, none] }
  lists =
    ClockName.all.map(name => [0, 1, 2].filter(i => clocks[i] == name).map(i => field_name(2 + i)))
  options = Options { min_support: min_support * copies, clocks: lists, margin }
  findings = Sheet { fields: List.filled_by(5, field_name), rows }.mine(options).findings
  for record in every_record() {
    row = record.row()
    passes = findings.all(finding => finding.check(row, cell) != :broken)
    expect passes == is_usual(record, samples, min_support, copies, clocks, margin)
  }
}
