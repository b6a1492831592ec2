// Proposes rules that seem always to hold of some sample records, and checks new records against
// them.

pub module

// Every index and every sum has to be proved safe, here and in src/.
must only panic explicitly

import ./src/any_record { AnyRecord }
import ./src/budget { Budget }
import ./src/checker
import ./src/clocks as field_clocks { Clocks }
import ./src/findings
import ./src/moves { is_balanced }
import ./src/options as search_options
import ./src/pruning { without_redundant }
import ./src/search
import ./src/table { Table }
import ./src/widening { with_margin }

pub type Limit = search_options.Limit

pub type Support = search_options.Support

pub type Percentage = search_options.Percentage

pub type Value = findings.Value
pub type Finding = findings.Finding
pub type Condition = findings.Condition
pub type Rule = findings.Rule
pub type Term = findings.Term
pub type Verdict = findings.Verdict
pub type Checker = checker.Checker
pub type Options = search_options.Options
pub type MixedField = table.MixedField
pub type BadClock = field_clocks.BadClock
pub type ClockFault = field_clocks.ClockFault

pub data Report {
  findings: List<Finding>,
  candidates_tried: Int,
  // False if max_candidates stopped the search. The findings still hold, but there may be more.
  is_complete: Bool,
}

// Returns what seems always to be true of the samples. `accessor` is called once for each sample
// and field.
pub fn mine<Record, E>(
  samples: [Record],
  fields: [Str],
  accessor: fn(Record, Str) -> Value fails E,
  options: Options = Options {},
) -> Report fails E | MixedField | BadClock {
  // Every sample passes every finding.
  claim if succeeds {
    every finding in result.findings {
      every sample in samples { finding.is_passed_by(field => accessor(sample, field)) }
    }
  }

  // Support counts just the samples that meet the condition, and reaches the threshold.
  claim if succeeds {
    every finding in result.findings {
      finding.support >= options.min_support
        and finding.support
          == if finding.condition is some(given) {
            samples.count(
              sample => accessor(sample, given.field) returns :category(name)
                and name == given.category
            )
          } else {
            samples.size
          }
    }
  }

  // A condition always leaves out some sample.
  claim if succeeds {
    every finding in result.findings { finding.condition is none or finding.support < samples.size }
  }

  // A record passes the findings just when it passes all that the search proposed, once widened.
  // So `a_larger_margin_flags_no_more` holds of the report too, whatever is dropped from it.
  claim if succeeds {
    search.propose.calls.size == 1 and every search.propose(_, _, _, _, _) returned proposed {
      every record: AnyRecord {
        record.passes(result.findings) == record.passes(with_margin(proposed, options.margin))
      }
    }
  }

  // Every finding has its margin.
  claim if succeeds {
    every search.propose(_, _, _, _, _) returned proposed {
      every finding in result.findings { with_margin(proposed, options.margin).has(finding) }
    }
  }

  claim if succeeds and options.keep_redundant {
    every search.propose(_, _, _, _, _) returned proposed {
      result.findings == with_margin(proposed, options.margin)
    }
  }

  // No move changes a finding's verdict, as `moves_keep_the_verdict` shows.
  claim if succeeds {
    every finding in result.findings {
      every clock in options.clocks { is_balanced(finding.rule, clock) }
    }
  }

  // A list of categories is sorted, so it doesn't show which sample came first.
  claim if succeeds {
    every finding in result.findings { finding.rule.has_sorted_categories() }
  }

  claim if succeeds { result.candidates_tried <= options.max_candidates }
  claim if succeeds {
    result.is_complete or result.candidates_tried == options.max_candidates
  }

  claim terminates

  clocks = Clocks(options.clocks, fields)
  values = Table.read(samples, fields, accessor)
  clocks.refuse_categories(values)
  report = report_on(values, clocks, options)

  // What's true of the table is true of the samples, since it holds the accessor's answers.
  prove every finding in report.findings { values.bears_out(finding) }
  prove every field, _ in values.columns {
    every row, sample in samples {
      accessor(sample, field) returns value and value == values.cell(row, field)
    }
  }

  prove every finding in report.findings {
    every row, sample in samples { finding.is_passed_by(field => accessor(sample, field)) }
  } by {
    prove values.bears_out(finding)
    prove finding.is_passed_by(field => values.cell(row, field))
    prove if finding.condition is some(given) {
      accessor(sample, given.field) returns value and value == values.cell(row, given.field)
    }

    prove every field in finding.rule.fields() {
      accessor(sample, field) returns value and value == values.cell(row, field)
    }

    if finding.rule is :linear(terms, _) {
      prove every at, term in terms { finding.rule.fields()[at] == term.field }
      sum_same(
        terms,
        term => term.coefficient.value() * values.cell(row, term.field).number(),
        term => term.coefficient.value() * accessor(sample, term.field).number(),
      )
    }
  }

  report
}

// The part of `mine` that doesn't need the accessor, with the same claims in terms of the table.
// Keeping it apart means that it's proved once, and not again for each record type.
fn report_on(values: Table, clocks: Clocks, options: Options) -> Report {
  proved require clocks.are(options.clocks)
  claim every finding in result.findings {
    values.bears_out(finding) and finding.support >= options.min_support
  }

  claim every finding in result.findings {
    finding.condition is none or finding.support < values.size
  }

  claim every finding in result.findings {
    every clock in options.clocks { is_balanced(finding.rule, clock) }
  }

  claim search.propose.calls.size == 1
  claim every search.propose(_, _, _, _, _) returned proposed {
    every record: AnyRecord {
      record.passes(result.findings) == record.passes(with_margin(proposed, options.margin))
    }
  }

  claim every search.propose(_, _, _, _, _) returned proposed {
    every finding in result.findings { with_margin(proposed, options.margin).has(finding) }
  }

  claim every search.propose(_, _, _, _, _) returned proposed {
    not options.keep_redundant or result.findings == with_margin(proposed, options.margin)
  }

  claim every finding in result.findings { finding.rule.has_sorted_categories() }
  claim result.candidates_tried <= options.max_candidates
  claim result.is_complete or result.candidates_tried == options.max_candidates
  claim terminates

  groups = values.groups(options.min_support)
  var budget = Budget(options.max_candidates)
  proposed = search.propose(values, groups, clocks, options, edit budget)

  // This comes before pruning, since what follows from narrow bounds needn't follow from wide ones.
  widened = with_margin(proposed, options.margin)
  found = if options.keep_redundant { widened } else { without_redundant(widened) }

  // What the search works out isn't all proved, so nothing is returned without being tried.
  if not found.all(finding => values.confirms(groups, finding) and clocks.allow(finding.rule)) {
    panic("the miner proposed a finding that its samples or its clocks rule out")
  }

  Report { findings: found, candidates_tried: budget.spent, is_complete: not budget.has_refused }
}

// Returns the findings that a record breaks, in the order that they were given. It looks at every
// finding, so for many records, make a Checker.
pub fn violations<Record, E>(
  checks: [Finding],
  record: Record,
  accessor: fn(Record, Str) -> Value fails E,
) -> List<Finding> fails E {
  spec is_readable = every finding in checks {
    every field in finding.fields() { accessor(record, field) succeeds }
  }

  claim if succeeds {
    result == checks.filter(finding => finding.check(record, accessor) returns :broken)
  }

  // No broken finding goes unreported, and no other is reported.
  claim if is_readable {
    succeeds and every finding in checks {
      result.has(finding) == not finding.is_passed_by(field => accessor(record, field))
    }
  }

  claim terminates

  broken = checks.filter(finding => finding.check(record, accessor) == :broken)
  prove if is_readable {
    every finding in checks {
      (finding.check(record, accessor) returns :broken)
        == not finding.is_passed_by(field => accessor(record, field))
    }
  }

  // `has` compares by ==, which ignores the order of a Set. So does a verdict.
  prove if is_readable {
    every finding in checks {
      every twin in checks {
        if twin == finding {
          twin.is_passed_by(field => accessor(record, field))
            == finding.is_passed_by(field => accessor(record, field))
        }
      }
    }
  }

  prove every finding in checks {
    if broken.has(finding) {
      any twin in checks {
        twin == finding and twin.check(record, accessor) returns :broken
      }
    }
  }

  broken
}
