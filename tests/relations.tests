import big { Integer }
import miner { Options }
import random

import ./rows { Row, field_name, linear, row_of }
import ./sheets { Sheet, any_support, integers, lettered }

fn at_most(max_linear_fields: Size) -> Options { Options { ..any_support, max_linear_fields } }

// Eight rows made from three numbers that aren't related to each other.
fn made_by(make: fn(Int, Int, Int) -> Row) -> Sheet {
  lettered(List.filled_by(8, i => make(i, i * i % 7, i * i * i % 11)))
}

test "a relation is found in lowest terms" {
  expect made_by((x, _, _) => row_of([x, x])).relations(any_support) == ["b = a"]
  expect made_by((x, _, _) => row_of([5 * x, 9 * x + 32])).relations(any_support)
    == ["5*b = 9*a + 160"]
  expect made_by((x, y, _) => row_of([x, y, x + y])).relations(any_support) == ["c = a + b"]
  expect made_by((x, y, _) => row_of([6 * x, 4 * y, 7 - x - y])).relations(any_support)
    == ["12*c = 84 - 2*a - 3*b"]
}

test "one sample that's off by one rules a relation out" {
  var sheet = made_by((x, y, _) => row_of([x << 58, y, (x << 58) + y]))
  expect sheet.relations(any_support) == ["c = a + b"]
  sheet.rows.insert(each(0, 4, 8), row_of([1 << 62, 1, 1 << 62]))
  expect sheet.relations(any_support).is_empty()
}

test "a relation has no field that it doesn't need" {
  expect made_by((x, y, _) => row_of([x, y, 2 * x])).relations(any_support) == ["c = 2*a"]
  expect made_by((x, y, _) => row_of([x, 7, y])).relations(any_support).is_empty()
}

test "the caller chooses how many fields a relation may have" {
  sheet = made_by((x, y, z) => row_of([x, y, z, x + y - 2 * z, -x]))
  expect sheet.relations(at_most(each(0, 1))).is_empty()
  expect sheet.relations(at_most(each(2, 3))) == ["e = -a"]
  expect sheet.relations(at_most(4)).has("d = a + b - 2*c")
}

test "a wide relation is found just when the caller allows that many fields" {
  width = each(2..=12)
  var rng = random.new(1)
  sheet = lettered(List.filled_by(20, _ => {
    parts = List.filled_by(width - 1, _ => rng.below(100))
    row_of(parts + [parts.sum()])
  }))

  sum = "{field_name(width - 1)} = {List.filled_by(width - 1, field_name).join(" + ")}"
  expect sheet.relations(at_most(width - 1)).is_empty()
  expect sheet.relations(at_most(each(width, Size.largest()))) == [sum]
}

test "a relation is exact at the ends of Int" {
  (low, high) = (Int.min_value(), Int.max_value())
  expect integers([[low, high], [high, low], [0, -1]]).relations(any_support) == ["b = -a - 1"]

  sheet = integers([[low, 0, 0], [0, low, 0], [high, 0, 1], [0, high, 1]])
  expect sheet.relations(any_support) == ["18446744073709551615*c = a + b + 9223372036854775808"]
}

test "a sum that only holds by wrapping around isn't a relation" {
  sheet = made_by((x, y, _) => row_of([Int.max_value() - x, y, (Int.max_value() - x) +% y]))
  expect sheet.relations(any_support).is_empty()
}

test "any planted relation is found" (p: i32, q: i32, offset: i32) {
  if p == 0 or q == 0 { return }
  sheet = made_by((x, y, _) => row_of([x, y, p * x + q * y + offset]))
  planted = linear([(-Int(p), "a"), (-Int(q), "b"), (1, "c")], offset)
  expect sheet.mine(any_support).findings.any(found => found.rule == planted)
}
