// What it means to move a record, and which rules can't tell. Nothing here runs.

import ./any_record { AnyRecord }
import ./findings { Finding, Rule, Term }

// The amount is added to each of the clock's fields, unless it holds a category.
pub spec fn is_move(before: AnyRecord, after: AnyRecord, clock: [Text], amount: Int) -> Bool {
  every field: Text {
    if clock.has(field) and before.has_integer(field) {
      after.has_integer(field) and after.number(field) == before.number(field) + amount
    } else {
      after.value(field) == before.value(field)
    }
  }
}

pub spec fn is_balanced(rule: Rule, clock: [Text]) -> Bool {
  match rule {
    :one_of(..) => true
    :range(field, _, _) => not clock.has(field)
    :ordering(a, b, _) | :gap(a, b, _, _) => clock.has(a) == clock.has(b)
    :linear(terms, _) => weight_of(clock, terms) == 0
  }
}

pub spec fn weight_of(clock: [Text], terms: [Term]) -> Int {
  terms.sum(term => if clock.has(term.field) { term.coefficient.value() } else { 0 })
}

// `mine` claims that each finding is balanced on each clock, and this is why that matters.
pub proof fn moves_keep_the_verdict(
  finding: Finding,
  before: AnyRecord,
  after: AnyRecord,
  clock: [Text],
  amount: i128,
) {
  require is_balanced(finding.rule, clock) and is_move(before, after, clock, amount)
  claim after.meets(finding.condition) == before.meets(finding.condition)
  claim after.obeys(finding.rule) == before.obeys(finding.rule)

  if finding.rule is :linear(terms, _) { total_moves(terms, before, after, clock, amount) }
}

proof fn total_moves(
  terms: [Term],
  before: AnyRecord,
  after: AnyRecord,
  clock: [Text],
  amount: Int,
) {
  require is_move(before, after, clock, amount)
  claim if every term in terms { before.has_integer(term.field) } {
    after.total(terms) == before.total(terms) + amount * weight_of(clock, terms)
  }

  if terms.size > 0 {
    total_moves(terms[..terms.size - 1], before, after, clock, amount)
  }
}
