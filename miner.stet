// Proposes rules that seem always to hold of some sample records, and checks new records against
// them.

pub module

import ./src/budget { Budget }
import ./src/findings
import ./src/options as search_options
import ./src/pruning { without_redundant }
import ./src/search
import ./src/table { Table }

pub type Limit = search_options.Limit

pub type Support = search_options.Support

pub type Value = findings.Value
pub type Finding = findings.Finding
pub type Condition = findings.Condition
pub type Rule = findings.Rule
pub type Term = findings.Term
pub type Verdict = findings.Verdict
pub type Options = search_options.Options
pub type MixedField = table.MixedField

pub data Report {
  findings: List<Finding>,
  candidates_tried: Int,
  // False if max_candidates stopped the search. The findings still hold, but there may be more.
  is_complete: Bool,
}

// Returns what seems always to be true of the samples. `accessor` is called once for each sample
// and field.
pub fn mine<Record, E>(
  samples: [Record],
  fields: [Str],
  accessor: fn(Record, Str) -> Value fails E,
  options: Options = Options {},
) -> Report fails E | MixedField {
  claim if succeeds { result.candidates_tried <= options.max_candidates }
  claim if succeeds {
    result.is_complete or result.candidates_tried == options.max_candidates
  }

  values = Table.read(samples, fields, accessor)
  groups = values.groups(options.min_support)
  var budget = Budget(options.max_candidates)
  proposed = search.propose(values, groups, options, edit budget)
  found = if options.keep_redundant { proposed } else { without_redundant(proposed) }

  // The search isn't proved, so nothing that it proposes is returned without being tried.
  if not found.all(finding => values.confirms(groups, finding)) {
    panic("the miner proposed a finding that its samples don't bear out")
  }

  Report { findings: found, candidates_tried: budget.spent, is_complete: not budget.has_refused }
}

// Returns the findings that a record breaks, in the order that they were given.
pub fn violations<Record, E>(
  checks: [Finding],
  record: Record,
  accessor: fn(Record, Str) -> Value fails E,
) -> List<Finding> fails E {
  checks.filter(finding => finding.check(record, accessor) == :broken)
}
