// Drops the findings that follow from others.

import ./facts { Facts }
import ./findings { Condition, Finding }

// A finding is only dropped for the sake of earlier ones, so no two can each excuse the other. The
// order decides how much is dropped: it's best to have unconditional findings first, and those that
// share a condition together.
pub fn without_redundant(findings: [Finding]) -> List<Finding> {
  // `general` is true of any record, and `local` of one that meets `condition`.
  var general = Facts(), local = Facts(), condition: Condition? = none
  var kept = List<Finding>()
  for finding in findings {
    if finding.condition != condition {
      if condition is none { general = local } else { local = general }
      condition = finding.condition
    }

    if not local.imply(finding.rule) { kept.push(finding) }
    local.assume(finding.rule)
  }

  kept
}
