import big { Integer }
import miner { Rule, Term, Verdict }

import ./rows { NotANumber, Row, cell, everywhere, gap, labeled, linear, parsed, row_of, when }

fn verdict(rule: Rule, row: Row) -> Verdict { everywhere(rule).check(row, cell) }

test "a range includes both of its ends" {
  verdicts = [0, 1, 5, 6].map(n => verdict(:range("a", 1, 5), row_of([n])))
  expect verdicts == [:broken, :holds, :holds, :broken]
}

test "only a strict ordering is broken by a tie" {
  expect verdict(:ordering("a", "b", false), row_of([2, 2])) == :holds
  expect verdict(:ordering("a", "b", true), row_of([2, 2])) == :broken
  expect verdict(:ordering("a", "b", true), row_of([1, 2])) == :holds
  expect verdict(:ordering("a", "b", false), row_of([3, 2])) == :broken
}

test "a gap includes both of its ends" {
  verdicts = [97, 98, 105, 106].map(n => verdict(gap("b", "a", -2, 5), row_of([100, n])))
  expect verdicts == [:broken, :holds, :holds, :broken]
}

test "a gap isn't fooled by a difference that would wrap around" {
  ends = row_of([Int.min_value(), Int.max_value()])
  expect verdict(each(gap("b", "a", -1, 1), gap("a", "b", -1, 1)), ends) == :broken

  huge = Integer.from_int(10).pow(40)
  expect verdict(:gap("b", "a", huge.neg(), huge), ends) == :holds
  expect verdict(:gap("b", "a", huge, huge), ends) == :broken
  expect verdict(:gap("a", "b", huge.neg(), huge.neg()), ends) == :broken
}

test "a category has to be listed exactly" {
  rule = Rule.one_of("a", Set<Text>.of(["card", "cash"]))
  expect verdict(rule, labeled("cash", [])) == :holds
  expect verdict(rule, labeled("Cash", [])) == :broken
}

test "a linear relation isn't fooled by a sum that would wrap around" {
  sum = linear([(1, "a"), (1, "b"), (-1, "c")], 0)
  expect verdict(sum, row_of([Int.max_value(), -1, Int.max_value() - 1])) == :holds
  expect verdict(sum, row_of([Int.max_value(), 1, Int.min_value()])) == :broken

  // These four terms add up to 2^128.
  low = Int.min_value()
  wide = linear([(low, "a"), (low, "a"), (low, "a"), (low, "a")], 0)
  expect verdict(wide, row_of([low])) == :broken
}

test "a coefficient may be wider than an Int" {
  huge = Integer.from_int(10).pow(40)
  rule = Rule.linear([Term { coefficient: huge, field: "a" }], huge.mul_int(3))
  expect verdict(rule, row_of([3])) == :holds and verdict(rule, row_of([4])) == :broken
}

test "a value of the wrong kind breaks a rule" {
  row = labeled("0", [0])
  expect verdict(:range("a", Int.min_value(), Int.max_value()), row) == :broken
  expect verdict(:ordering("a", "b", false), row) == :broken
  expect verdict(:ordering("b", "a", false), row) == :broken
  expect verdict(linear([(1, "a"), (1, "b")], 0), row) == :broken
  expect verdict(gap("a", "b", -9, 9), row) == :broken
  expect verdict(gap("b", "a", -9, 9), row) == :broken
  expect verdict(:one_of("b", Set<Text>.of(["0"])), row) == :broken
}

test "a conditional finding only judges records that meet its condition" {
  finding = when("a", "refund", :range("b", -9, -1))
  expect finding.check(labeled("refund", [-5]), cell) == :holds
  expect finding.check(labeled("refund", [5]), cell) == :broken
  expect finding.check(labeled("sale", [5]), cell) == :not_applicable
  expect finding.check(row_of([0, 5]), cell) == :not_applicable
}

test "violations lists just the broken findings, in order" {
  checks = [
    everywhere(:range("b", 0, 1)),
    everywhere(:range("c", 0, 9)),
    when("a", "refund", :range("b", -9, -1)),
    when("a", "sale", :ordering("b", "c", true)),
  ]

  expect miner.violations(checks, labeled("sale", [5, 4]), cell) == [checks[0], checks[3]]
  expect miner.violations(checks, labeled("sale", [1, 4]), cell).is_empty()
}

test "violations lists every broken finding, however many there are" {
  checks = List.filled_by(1000, n => everywhere(:range("a", 0, n % 500)))
  expect miner.violations(checks, row_of([400]), cell) == checks[..400] + checks[500..900]
}

test "a finding only asks for the fields that it names" {
  var asked = List<Text>()
  checks = [when("a", "refund", :range("b", 0, 1)), everywhere(:ordering("d", "c", true))]
  _ = miner.violations(checks, labeled("sale", [1, 2, 3, 4]), (row, field) => {
    asked.push(field)
    cell(row, field)
  })

  expect asked == ["a", "d", "c"]
}

test "an accessor's failure reaches the caller" {
  checks = [everywhere(:range("a", 0, 9))]
  expect miner.violations(checks, "7", parsed).is_empty()
  expect miner.violations(checks, "seven", parsed) fails NotANumber {}
}
