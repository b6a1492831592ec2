// Finds the exact linear relation among a few fields, if they have one.
//
// A weighted sum of fields is constant exactly when its variance is zero, that is, when the weights
// are a null vector of the fields' covariance matrix. So the samples are read once for each pair of
// fields, and a larger candidate only costs a small elimination. It's all done in whole numbers.
//
// A relation also has to be balanced: the weights of each clock's fields add up to 0. Adding 1 to
// the covariance of any two fields on one clock adds the square of each such sum to the variance.
// Neither part can be negative, so the null vectors are then just the balanced relations.

import big { Integer }

import ./clocks { ClockId }
import ./divisors { common_divisor, exact_quotient }
import ./exact_sum { ExactSum }
import ./findings { Rule, Term }

// Wide enough for the sum of any list of Ints, and narrow enough that two can be subtracted.
type Total = i128 where -(1 << 120) <= it <= 1 << 120

// An integer field's values in the rows that are being searched.
pub data Series { field: Text, clock: ClockId?, values: List<Int>, total: Total }
  where values.size > 0

pub fn Series.new(field: Str, clock: ClockId?, take values: List<Int>) -> Series {
  require values.size > 0
  claim result.values.size == (old values).size

  total = values.sum(value => i128(value))
  Series { field, clock, values, total }
}

// Remembers what it has worked out about positions in one list of Series. That's only done when a
// candidate needs it, so that the cap limits this work too.
pub type RelationFinder {
  entries: Map<(Size, Size), Integer>,
  // How many points some fields have, counted up to a limit.
  point_counts: Map<(Axes, Size), Size>,
}

pub fn RelationFinder.new() -> RelationFinder {
  RelationFinder { entries: Map(), point_counts: Map() }
}

// Returns the balanced relation that needs every one of the chosen fields. It's in lowest terms,
// and its last coefficient is positive. If fewer of them already have one, even by chance, this is
// none, since any relation among them all then follows from smaller ones. It's also none if the
// relation rests on too few points.
pub fn RelationFinder.relation_among(edit self, numbers: [Series], chosen: [Size]) -> Rule? {
  proved require chosen.size > 0 and every at in chosen { at < numbers.size }
  proved require have_same_rows(numbers)
  claim if result is some(rule) { rule is :linear(..) }

  var matrix = List<List<Integer>>()
  for row, a in chosen {
    invariant matrix.size == row and every i, done in matrix { done.size == chosen.size - i }

    matrix.push(
      chosen[row..].map(
        b => copy @entries.get_or_insert_by((a, b), () => matrix_entry(numbers[a], numbers[b]))
      )
    )
  }

  weights = try null_vector(matrix)
  if weights.any(weight => weight.is_zero()) { return none }

  // Any k points fit some relation among k fields, but seldom one that just adds and subtracts.
  coefficients = in_lowest_terms(weights)
  is_plain_sum = coefficients.all(coefficient => coefficient.magnitude.to_u64() == 1)
  if not is_plain_sum and not @has_spare_point(numbers, chosen) { return none }

  var terms = List<Term>(), constant = ExactSum()
  for at, coefficient in coefficients {
    series = numbers[chosen[at]]
    terms.push(Term { coefficient, field: series.field })
    constant.add_big_product(coefficient, series.values[0])
  }

  :linear(terms, constant.total())
}

// What tells one point from another: some fields' values, and some pairs' differences.
data Axes { fields: List<Size> = [], pairs: List<(Size, Size)> = [] }

spec fn are_among(axes: Axes, numbers: [Series]) -> Bool {
  (every at in axes.fields { at < numbers.size })
    and every pair in axes.pairs { max(pair.0, pair.1) < numbers.size }
}

// Whether some related fields have more points than there are fields. A count can take a pass over
// the rows, so to let many sets share one, it leaves out the axes that earlier ones decide. The
// relation always decides the last.
fn RelationFinder.has_spare_point(edit self, numbers: [Series], related: [Size]) -> Bool {
  proved require related.size > 0 and every at in related { at < numbers.size }
  proved require have_same_rows(numbers)

  enough = related.size + 1
  var deciding = Axes {}, points = 1
  for done, at in related[..related.size - 1] {
    var wider = deciding
    if numbers[at].clock is some(clock) {
      // A clock's fields are measured from its first, so that a move doesn't make a new point.
      base = related[..done].first_where(earlier => numbers[earlier].clock == clock) else continue
      wider.pairs.push((at, base))
    } else {
      wider.fields.push(at)
    }

    count = @point_counts.get_or_insert_by(
      (wider, enough),
      () => distinct_rows(numbers, wider, enough).size,
    )
    if count == enough { return true }
    if count > points {
      deciding = wider
      points = count
    }
  }

  false
}

// Returns a row for each different point, until it has as many as the limit.
fn distinct_rows(numbers: [Series], axes: Axes, limit: Size) -> List<Size> {
  proved require numbers.size > 0 and have_same_rows(numbers)
  proved require are_among(axes, numbers)
  claim result.size <= limit and every row in result { row < numbers[0].values.size }
  claim every i, row in result {
    every earlier in result[..i] { not is_same_point(numbers, axes, earlier, row) }
  }

  claim result.size == limit or every row in 0..numbers[0].values.size {
    any found in result { is_same_point(numbers, axes, found, row) }
  }

  var rows = List<Size>()
  for row in 0..numbers[0].values.size {
    if rows.size == limit { break }
    if not rows.any(earlier => is_same_point(numbers, axes, earlier, row)) { rows.push(row) }
  }

  rows
}

fn is_same_point(numbers: [Series], axes: Axes, a: Size, b: Size) -> Bool {
  proved require are_among(axes, numbers)
  proved require every series in numbers { max(a, b) < series.values.size }

  axes.fields.all(at => numbers[at].values[a] == numbers[at].values[b])
    and axes.pairs.all(((at, base)) => {
      i128(numbers[at].values[a]) - numbers[base].values[a]
        == i128(numbers[at].values[b]) - numbers[base].values[b]
    })
}

pub spec fn have_same_rows(numbers: [Series]) -> Bool {
  every series in numbers { series.values.size == numbers[0].values.size }
}

fn matrix_entry(a: Series, b: Series) -> Integer {
  proved require a.values.size == b.values.size

  if a.clock is not none and a.clock == b.clock {
    covariance(a, b).add_int(1)
  } else {
    covariance(a, b)
  }
}

// The covariance times the square of the number of rows, which makes it a whole number.
fn covariance(a: Series, b: Series) -> Integer {
  proved require a.values.size == b.values.size

  var products = ExactSum()
  for row, value in a.values { products.add_product(value, b.values[row]) }

  totals = Integer.from_i128(a.total).mul(Integer.from_i128(b.total))
  products.total().mul_int(a.values.size).sub(totals)
}

// Solves a covariance matrix by Bareiss's elimination, in which every division is exact. The matrix
// is symmetric, so each row starts at the diagonal. Returns none unless the last pivot is the first
// to be zero. No pivot can be negative, so the last weight is positive.
fn null_vector(take rows: List<List<Integer>>) -> List<Integer>? {
  proved require rows.size > 0 and is_triangle(rows)
  claim if result is some(weights) { weights.size == (old rows).size }

  var matrix = rows, previous_pivot = Integer.from_int(1)
  last = matrix.size - 1
  for step in 0..last {
    invariant is_triangle(matrix) and has_pivots(matrix, step)

    if matrix[step][0].is_zero() { return none }

    for row in step + 1..=last {
      for column in row..=last {
        scaled = matrix[row][column - row].mul(matrix[step][0])
        crossed = matrix[step][row - step].mul(matrix[step][column - step])
        matrix[row][column - row] = exact_quotient(scaled.sub(crossed), previous_pivot)
      }
    }

    previous_pivot = matrix[step][0]
  }

  if not matrix[last][0].is_zero() { return none }

  var weights: List<Integer> = [previous_pivot]
  for row in reverse matrix[..last] {
    var rest = Integer.from_int(0)
    for at, weight in weights { rest = rest.add(row[at + 1].mul(weight)) }
    weights.insert(0, exact_quotient(rest.neg(), row[0]))
  }

  weights
}

spec fn is_triangle(rows: [List<Integer>]) -> Bool {
  every i, row in rows { row.size == rows.size - i }
}

// Whether the first few rows each start with a number that can be divided by.
spec fn has_pivots(rows: [List<Integer>], count: Int) -> Bool {
  every i, row in rows { i >= count or (row.size > 0 and row[0].value() != 0) }
}

fn in_lowest_terms(weights: [Integer]) -> List<Integer> {
  divisor = common_divisor(weights)
  weights.map(weight => exact_quotient(weight, divisor))
}
