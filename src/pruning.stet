// Drops the findings that follow from others.

import ./any_record { AnyRecord }
import ./divisors { exact_quotient }
import ./facts { Facts }
import ./findings { Condition, Finding, Rule }

// A finding is only dropped for the sake of earlier ones, so no two can each excuse the other. The
// order decides how much is dropped: it's best to have unconditional findings first, and those that
// share a condition together.
pub fn without_redundant(findings: [Finding]) -> List<Finding> {
  claim never panics except [exact_quotient, "deep recursion"]
  claim every finding in result { findings.has(finding) }
  claim every record: AnyRecord {
    if record.passes(result) { record.passes(findings) }
  }

  var pruner = Pruner {}, kept = List<Finding>()
  for done, finding in findings {
    invariant every record: AnyRecord {
      if record.passes(kept) { pruner.describes(record) and record.passes(findings[..done]) }
    }

    pruner.turn_to(finding.condition)
    if not pruner.local.imply(finding.rule) {
      kept.push(finding)
      pruner.remember(finding.rule)
    }

    pruner.assume(finding.rule)
  }

  kept
}

// What the findings that have been kept so far say about a record.
type Pruner {
  condition: Condition? = none,
  local: Facts = Facts(),
  general: Facts = Facts(),
  kept_rules: Map<Condition, List<Rule>> = Map(),
}

spec fn Pruner.describes(self, record: AnyRecord) -> Bool {
  @general.describe(record)
    and (not record.meets(@condition) or @local.describe(record))
    and every condition, rules in @kept_rules {
      if record.meets(condition) {
        every rule in rules { record.obeys(rule) }
      }
    }
}

fn Pruner.turn_to(edit self, condition: Condition?) {
  claim @condition == condition
  claim every record: AnyRecord {
    if (old self).describes(record) { @describes(record) }
  }

  if condition == @condition { return }
  if @condition is none { @general = @local } else { @local = @general }
  @condition = condition
}

fn Pruner.remember(edit self, rule: Rule) {
  claim every record: AnyRecord {
    if (old self).describes(record) and (not record.meets(@condition) or record.obeys(rule)) {
      @describes(record)
    }
  }

  if @condition is some(condition) { @kept_rules.get_or_insert(condition, []).push(rule) }
}

// If the rule leaves a field just one category, then that category's own rules hold here too.
fn Pruner.assume(edit self, rule: Rule) {
  claim every record: AnyRecord {
    if (old self).describes(record) and (not record.meets(@condition) or record.obeys(rule)) {
      @describes(record)
    }
  }

  @local.assume(rule)
  if only_category(rule) is some(implied) and @kept_rules.get(implied) is some(rules) {
    for inherited in rules { @local.assume(inherited) }
  }
}

pub fn only_category(rule: Rule) -> Condition? {
  claim every record: AnyRecord {
    if record.obeys(rule) { record.meets(result) }
  }

  :one_of(field, categories) = rule else return none
  if categories.size == 1 { Condition { field, category: categories.key_at(0) } } else { none }
}
