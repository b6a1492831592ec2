// Proposes rules that seem always to hold of some sample records, and checks new records against
// them.

pub module

import ./src/findings

pub type Value = findings.Value
pub type Finding = findings.Finding
pub type Condition = findings.Condition
pub type Rule = findings.Rule
pub type Term = findings.Term
pub type Verdict = findings.Verdict

// Returns the findings that a record breaks, in the order that they were given.
pub fn violations<Record, E>(
  checks: [Finding],
  record: Record,
  accessor: fn(Record, Str) -> Value fails E,
) -> List<Finding> fails E {
  checks.filter(finding => finding.check(record, accessor) == :broken)
}
