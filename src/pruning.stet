// Drops the findings that follow from others.

import ./any_record { AnyRecord }
import ./divisors { exact_quotient }
import ./facts { Categories, Facts, is_listed }
import ./findings { Condition, Finding, Rule }

// A finding is only dropped for the sake of earlier ones, so no two can each excuse the other. The
// order decides how much is dropped: it's best to have unconditional findings first, and those that
// share a condition together.
pub fn without_redundant(findings: [Finding]) -> List<Finding> {
  claim never panics except [exact_quotient, "deep recursion"]
  claim every finding in result { findings.has(finding) }
  claim every record: AnyRecord {
    if record.passes(result) { record.passes(findings) }
  }

  var pruner = Pruner {}, kept = List<Finding>()
  for done, finding in findings {
    invariant every record: AnyRecord {
      if record.passes(kept) { pruner.describe(record) and record.passes(findings[..done]) }
    }

    pruner.turn_to(finding.condition)
    is_kept = not pruner.group_facts().imply(finding.rule)
    if is_kept { kept.push(finding) }
    if is_handed_down(finding.rule, is_kept) { pruner.inheritance.hand_down(finding) }

    // A dropped rule is still true, and can be a step in showing that a later one follows.
    pruner.assume_in_group(finding.rule)
  }

  kept
}

// Whether the categories within a rule's own should inherit it. They can usually work a dropped
// rule out again from those that were kept. That isn't so of a gap, since a smaller category's own
// relations can hide the way that it followed.
fn is_handed_down(rule: Rule, is_kept: Bool) -> Bool { is_kept or rule is :gap(..) }

// What the findings so far say about a record that passes those that were kept.
type Pruner {
  // What's known of every record.
  unconditional: Facts = Facts(),
  // The category that's being pruned, or none while the findings are unconditional.
  category: CategoryFacts? = none,
  inheritance: Inheritance = Inheritance {},
}

// All that's known of the records that meet a condition, including what's known of every record.
type CategoryFacts { condition: Condition, facts: Facts }

// What's known of the records in the group that's being pruned.
fn Pruner.group_facts(self) -> read Facts {
  if @category is some(current) { current.facts } else { @unconditional }
}

// Facts can't be taken back, and one category's mustn't excuse another's findings. So each category
// starts from its own copy of the unconditional facts, which is thrown away afterward.
fn Pruner.turn_to(edit self, condition: Condition?) {
  claim @condition() == condition
  claim every record: AnyRecord {
    if (old self).describe(record) { @describe(record) }
  }

  given = condition else {
    @category = none
    return
  }

  if @category is some(current) and current.condition == given { return }
  @category = CategoryFacts { condition: given, facts: @unconditional }
}

// If the rule puts the whole group within some category, the group inherits that one's rules too.
fn Pruner.assume_in_group(edit self, rule: Rule) {
  claim every record: AnyRecord {
    if (old self).describe(record) and (not record.meets(@condition()) or record.obeys(rule)) {
      @describe(record)
    }
  }

  edit facts = if edit @category is some(current) { current.facts } else { @unconditional }
  facts.assume(rule)
  if rule.only_category() is some(outer) { @inheritance.add_to(edit facts, outer) }
}

spec fn Pruner.condition(self) -> Condition? { @category?.condition }

spec fn Pruner.describe(self, record: AnyRecord) -> Bool {
  @unconditional.describe(record)
    and (if @category is some(current) and record.meets(current.condition) {
      current.facts.describe(record)
    } else {
      true
    })
    and @inheritance.describe(record)
}

// The rules that each category hands down to the categories within it.
type Inheritance { by_category: Map<Condition, OwnRules> = Map() }

// Lists of categories are kept apart, so that all who inherit one share it.
type OwnRules { lists: List<(Text, Categories)> = [], others: List<Rule> = [] }

// An unconditional finding needn't be handed down, since every category starts with those.
fn Inheritance.hand_down(edit self, finding: Finding) {
  claim every record: AnyRecord {
    if (old self).describe(record)
        and (not record.meets(finding.condition) or record.obeys(finding.rule)) {
      @describe(record)
    }
  }

  condition = finding.condition else return
  edit rules = @by_category.get_or_insert(condition, OwnRules {})
  match finding.rule {
    :one_of(field, allowed) => rules.lists.push((field, Frozen.of(allowed)))
    else => rules.others.push(finding.rule)
  }
}

// Adds what the outer category has handed down to the facts of a group within it.
fn Inheritance.add_to(self, edit facts: Facts, outer: Condition) {
  claim every record: AnyRecord {
    if @describe(record) and record.meets(outer) and (old facts).describe(record) {
      facts.describe(record)
    }
  }

  rules = @by_category.get(outer) else return
  for (field, allowed) in rules.lists { facts.assume_listed(field, allowed) }
  for rule in rules.others { facts.assume(rule) }
}

spec fn Inheritance.describe(self, record: AnyRecord) -> Bool {
  every condition, rules in @by_category {
    if record.meets(condition) { rules.describe(record) }
  }
}

spec fn OwnRules.describe(self, record: AnyRecord) -> Bool {
  (every list in @lists { is_listed(record, list.0, list.1) })
    and every rule in @others { record.obeys(rule) }
}
