// Claims that need a caller. A user's accessor may panic, so these use one that can't, on records
// that can hold any values. Nothing here runs.

import ./miner { BadClock, Checker, Finding, MixedField, Options, Report, Value }
import ./src/divisors { exact_quotient }

pub type Record = Map<Text, Value>

fn field_of(record: Record, field: Str) -> Value { record.get(field) else :integer(0) }

pub fn checking_never_crashes(findings: [Finding], record: Record) -> List<Finding> {
  claim never panics

  miner.violations(findings, record, field_of)
}

pub fn a_checker_never_crashes(findings: List<Finding>, record: Record) -> List<Finding> {
  claim never panics

  Checker(findings).violations(record, field_of)
}

// The two functions that are let off each have one `panic`, which tests the miner's own work. The
// recursion is in big's arithmetic.
pub fn mining_never_crashes(samples: [Record], fields: [Str], options: Options) -> Report
    fails MixedField | BadClock {
  claim never panics except [miner.report_on, exact_quotient, "deep recursion"]

  miner.mine(samples, fields, field_of, options)
}

// A generic function's claims are only proved for the calls that the package makes. These have
// them proved for any accessor, even one that fails.

pub data Unreadable {}

pub fn mine_with_any_accessor(
  samples: [Int],
  fields: [Str],
  accessor: fn(Int, Str) -> Value fails Unreadable,
  options: Options,
) -> Report fails Unreadable | MixedField | BadClock {
  miner.mine(samples, fields, accessor, options)
}

pub fn violations_with_any_accessor(
  findings: [Finding],
  record: Int,
  accessor: fn(Int, Str) -> Value fails Unreadable,
) -> List<Finding> fails Unreadable {
  miner.violations(findings, record, accessor)
}

pub fn checker_with_any_accessor(
  checker: Checker,
  record: Int,
  accessor: fn(Int, Str) -> Value fails Unreadable,
) -> List<Finding> fails Unreadable {
  checker.violations(record, accessor)
}
