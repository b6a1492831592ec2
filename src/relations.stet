// Finds the exact linear relation among a few fields, if they have one.
//
// A weighted sum of fields is constant exactly when its variance is zero, that is, when the weights
// are a null vector of the fields' covariance matrix. So the samples are read once for each pair of
// fields, and a larger candidate only costs a small elimination. It's all done in whole numbers.
//
// A relation also has to be balanced: the weights of each clock's fields add up to 0. Adding 1 to
// the covariance of any two fields on one clock adds the square of each such sum to the variance.
// Neither part can be negative, so the null vectors are then just the balanced relations.

import big { Integer }

import ./divisors { common_divisor, exact_quotient }
import ./exact_sum { ExactSum }
import ./findings { Rule, Term }
import ./points { PointCounter }
import ./series { Series, have_same_rows }

// Remembers what it has worked out about positions in one list of Series. That's only done when a
// candidate needs it, so that the cap limits this work too.
pub type RelationFinder { entries: Map<(Size, Size), Integer>, points: PointCounter }

pub fn RelationFinder.new() -> RelationFinder {
  RelationFinder { entries: Map(), points: PointCounter() }
}

// Returns the balanced relation that needs every one of the chosen fields. It's in lowest terms,
// and its last coefficient is positive. If fewer of them already have one, even by chance, this is
// none, since any relation among them all then follows from smaller ones. It's also none if the
// relation rests on too few points.
pub fn RelationFinder.relation_among(edit self, numbers: [Series], chosen: [Size]) -> Rule? {
  proved require chosen.size > 0 and every at in chosen { at < numbers.size }
  proved require have_same_rows(numbers)
  claim if result is some(rule) { rule is :linear(..) }

  var matrix = List<List<Integer>>()
  for row, a in chosen {
    invariant matrix.size == row and every i, done in matrix { done.size == chosen.size - i }

    matrix.push(
      chosen[row..].map(
        b => copy @entries.get_or_insert_by((a, b), () => matrix_entry(numbers[a], numbers[b]))
      )
    )
  }

  weights = try null_vector(matrix)
  if weights.any(weight => weight.is_zero()) { return none }

  // Any k points fit some relation among k fields, but seldom one that just adds and subtracts.
  coefficients = in_lowest_terms(weights)
  is_plain_sum = coefficients.all(coefficient => coefficient.magnitude.to_u64() == 1)
  if not is_plain_sum and not @points.has_spare_point(numbers, chosen) { return none }

  var terms = List<Term>(), constant = ExactSum()
  for at, coefficient in coefficients {
    series = numbers[chosen[at]]
    terms.push(Term { coefficient, field: series.field })
    constant.add_big_product(coefficient, series.values[0])
  }

  :linear(terms, constant.total())
}

fn matrix_entry(a: Series, b: Series) -> Integer {
  proved require a.values.size == b.values.size

  if a.clock is not none and a.clock == b.clock {
    covariance(a, b).add_int(1)
  } else {
    covariance(a, b)
  }
}

// The covariance times the square of the number of rows, which makes it a whole number.
fn covariance(a: Series, b: Series) -> Integer {
  proved require a.values.size == b.values.size

  var products = ExactSum()
  for row, value in a.values { products.add_product(value, b.values[row]) }

  totals = Integer.from_i128(a.total).mul(Integer.from_i128(b.total))
  products.total().mul_int(a.values.size).sub(totals)
}

// Solves a covariance matrix by Bareiss's elimination, in which every division is exact. The matrix
// is symmetric, so each row starts at the diagonal. Returns none unless the last pivot is the first
// to be zero. No pivot can be negative, so the last weight is positive.
fn null_vector(take rows: List<List<Integer>>) -> List<Integer>? {
  proved require rows.size > 0 and is_triangle(rows)
  claim if result is some(weights) { weights.size == (old rows).size }

  var matrix = rows, previous_pivot = Integer.from_int(1)
  last = matrix.size - 1
  for step in 0..last {
    invariant is_triangle(matrix) and has_pivots(matrix, step)

    if matrix[step][0].is_zero() { return none }

    for row in step + 1..=last {
      for column in row..=last {
        scaled = matrix[row][column - row].mul(matrix[step][0])
        crossed = matrix[step][row - step].mul(matrix[step][column - step])
        matrix[row][column - row] = exact_quotient(scaled.sub(crossed), previous_pivot)
      }
    }

    previous_pivot = matrix[step][0]
  }

  if not matrix[last][0].is_zero() { return none }

  var weights: List<Integer> = [previous_pivot]
  for row in reverse matrix[..last] {
    var rest = Integer.from_int(0)
    for at, weight in weights { rest = rest.add(row[at + 1].mul(weight)) }
    weights.insert(0, exact_quotient(rest.neg(), row[0]))
  }

  weights
}

spec fn is_triangle(rows: [List<Integer>]) -> Bool {
  every i, row in rows { row.size == rows.size - i }
}

// Whether the first few rows each start with a number that can be divided by.
spec fn has_pivots(rows: [List<Integer>], count: Int) -> Bool {
  every i, row in rows { i >= count or (row.size > 0 and row[0].value() != 0) }
}

fn in_lowest_terms(weights: [Integer]) -> List<Integer> {
  divisor = common_divisor(weights)
  weights.map(weight => exact_quotient(weight, divisor))
}
