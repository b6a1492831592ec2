// Drops the findings that follow from others.

import ./any_record { AnyRecord }
import ./divisors { exact_quotient }
import ./facts { Categories, Facts, is_listed }
import ./findings { Condition, Finding, Rule }

// A finding is only dropped for the sake of earlier ones, so no two can each excuse the other. The
// order decides how much is dropped: it's best to have unconditional findings first, and those that
// share a condition together.
pub fn without_redundant(findings: [Finding]) -> List<Finding> {
  claim never panics except [exact_quotient, "deep recursion"]
  claim every finding in result { findings.has(finding) }
  claim every record: AnyRecord {
    if record.passes(result) { record.passes(findings) }
  }

  var pruner = Pruner {}, kept = List<Finding>()
  for done, finding in findings {
    invariant every record: AnyRecord {
      if record.passes(kept) { pruner.describes(record) and record.passes(findings[..done]) }
    }

    pruner.turn_to(finding.condition)
    is_new = not pruner.local.imply(finding.rule)
    if is_new { kept.push(finding) }

    // Even a dropped gap is handed down, since a smaller category's own relations can hide the way
    // that it followed.
    if is_new or finding.rule is :gap(..) { pruner.remember(finding.rule) }
    pruner.assume(finding.rule)
  }

  kept
}

// What the findings that have been kept so far say about a record.
type Pruner {
  condition: Condition? = none,
  local: Facts = Facts(),
  general: Facts = Facts(),
  by_category: Map<Condition, OwnRules> = Map(),
}

// One category's rules, ready to be assumed for each category within it.
type OwnRules { lists: List<(Text, Categories)> = [], others: List<Rule> = [] }

spec fn OwnRules.describe(self, record: AnyRecord) -> Bool {
  (every list in @lists { is_listed(record, list.0, list.1) })
    and every rule in @others { record.obeys(rule) }
}

spec fn Pruner.describes(self, record: AnyRecord) -> Bool {
  @general.describe(record)
    and (not record.meets(@condition) or @local.describe(record))
    and every condition, rules in @by_category {
      if record.meets(condition) { rules.describe(record) }
    }
}

fn Pruner.turn_to(edit self, condition: Condition?) {
  claim @condition == condition
  claim every record: AnyRecord {
    if (old self).describes(record) { @describes(record) }
  }

  if condition == @condition { return }
  if @condition is none { @general = @local } else { @local = @general }
  @condition = condition
}

fn Pruner.remember(edit self, rule: Rule) {
  claim every record: AnyRecord {
    if (old self).describes(record) and (not record.meets(@condition) or record.obeys(rule)) {
      @describes(record)
    }
  }

  condition = @condition else return
  edit rules = @by_category.get_or_insert(condition, OwnRules {})
  match rule {
    :one_of(field, allowed) => rules.lists.push((field, Frozen.of(allowed)))
    else => rules.others.push(rule)
  }
}

// If the rule leaves a field just one category, then that category's own rules hold here too.
fn Pruner.assume(edit self, rule: Rule) {
  claim every record: AnyRecord {
    if (old self).describes(record) and (not record.meets(@condition) or record.obeys(rule)) {
      @describes(record)
    }
  }

  @local.assume(rule)
  if rule.only_category() is some(implied) and @by_category.get(implied) is some(rules) {
    for (field, allowed) in rules.lists { @local.assume_listed(field, allowed) }
    for inherited in rules.others { @local.assume(inherited) }
  }
}
