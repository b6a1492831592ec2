// Lets a claim speak of every record there could be. Nothing here runs.

import ./findings { Condition, Finding, Rule, Term, Value, applies, total_of }

pub data AnyRecord { values: Map<Text, Value> }

// An accessor has an answer for every field. Any default would do, since `values` can hold all of
// the fields that a list of findings names.
pub spec fn AnyRecord.value(self, field: Str) -> Value { @values.get(field) else :integer(0) }

pub spec fn AnyRecord.has_integer(self, field: Str) -> Bool { @value(field) is :integer(_) }

pub spec fn AnyRecord.number(self, field: Str) -> Int { @value(field).number() }

pub spec fn AnyRecord.total(self, terms: [Term]) -> Int { total_of(terms, field => @value(field)) }

pub spec fn AnyRecord.meets(self, condition: Condition?) -> Bool {
  applies(condition, field => @value(field))
}

pub spec fn AnyRecord.obeys(self, rule: Rule) -> Bool { rule.is_true_of(field => @value(field)) }

pub spec fn AnyRecord.passes(self, findings: [Finding]) -> Bool {
  every finding in findings { finding.is_passed_by(field => @value(field)) }
}
