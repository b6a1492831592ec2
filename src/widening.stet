// Gives findings some room beyond their samples.

import big { Integer }

import ./any_record { AnyRecord }
import ./findings { Finding, Rule }
import ./options { Percentage }

pub fn with_margin(take findings: List<Finding>, margin: Percentage) -> List<Finding> {
  claim are_widened(old findings, result, margin)
  claim if margin == 0 { identical(result, old findings) }

  // The recursion is in big's arithmetic.
  claim never panics except ["deep recursion"]

  if margin == 0 { return findings }
  findings.map(finding => Finding { ..finding, rule: widened(finding.rule, margin) })
}

fn widened(rule: Rule, margin: Percentage) -> Rule {
  claim is_widened(rule, result, margin)

  match rule {
    :range(field, low, high) => {
      (least, most) = widened_bounds(Integer.from_int(low), Integer.from_int(high), margin)
      :range(field, nearest_int(least), nearest_int(most))
    }
    :gap(field, base, low, high) => {
      (least, most) = widened_bounds(low, high, margin)
      :gap(field, base, least, most)
    }
    :one_of(..) | :ordering(..) | :linear(..) => rule
  }
}

fn widened_bounds(low: Integer, high: Integer, margin: Percentage) -> (Integer, Integer) {
  claim result.0.value() == widened_low(low.value(), high.value(), margin)
  claim result.1.value() == widened_high(low.value(), high.value(), margin)

  room = high.sub(low).mul_int(margin).div_rounded(Integer.from_int(100), :ceiling) else never
  (least, most) = (low.sub(room), high.add(room))
  (
    if low.sign() >= 0 and least.sign() < 0 { Integer.from_int(0) } else { least },
    if high.sign() <= 0 and most.sign() > 0 { Integer.from_int(0) } else { most },
  )
}

// A field holds an Int, so a bound that stops at the last one allows the same values.
fn nearest_int(bound: Integer) -> Int {
  bound.to_int() else if bound.sign() < 0 { Int.min_value() } else { Int.max_value() }
}

// What a margin means, in exact arithmetic.

spec fn room_for(low: Int, high: Int, margin: Int) -> Int {
  ((high - low) * margin + 99).floor_div(100)
}

spec fn widened_low(low: Int, high: Int, margin: Int) -> Int {
  moved = low - room_for(low, high, margin)
  if low >= 0 { max(moved, 0) } else { moved }
}

spec fn widened_high(low: Int, high: Int, margin: Int) -> Int {
  moved = high + room_for(low, high, margin)
  if high <= 0 { min(moved, 0) } else { moved }
}

spec fn is_widened(before: Rule, after: Rule, margin: Int) -> Bool {
  match before {
    :range(field, low, high) => after is :range(name, least, most)
      and name == field
      and least == widened_low(low, high, margin).clamp(Int.min_value(), Int.max_value())
      and most == widened_high(low, high, margin).clamp(Int.min_value(), Int.max_value())
    :gap(field, base, low, high) => after is :gap(name, subtracted, least, most)
      and name == field
      and subtracted == base
      and least.value() == widened_low(low.value(), high.value(), margin)
      and most.value() == widened_high(low.value(), high.value(), margin)
    else => identical(after, before)
  }
}

spec fn are_widened(before: [Finding], after: [Finding], margin: Int) -> Bool {
  after.size == before.size and every at, finding in before {
    after[at].condition == finding.condition
      and after[at].support == finding.support
      and is_widened(finding.rule, after[at].rule, margin)
  }
}

pub proof fn a_larger_margin_flags_no_more(
  findings: [Finding],
  smaller: Percentage,
  larger: Percentage,
  record: AnyRecord,
) {
  require smaller <= larger
  claim if record.passes(with_margin(findings, smaller)) {
    record.passes(with_margin(findings, larger))
  }
}

// If a rule refuses every negative number, or every positive one, then so does the widened rule.
pub proof fn no_bound_crosses_zero(rule: Rule, margin: Percentage, record: AnyRecord) {
  claim if rule is :range(field, low, high) and record.obeys(widened(rule, margin)) {
    (low < 0 or record.number(field) >= 0) and (high > 0 or record.number(field) <= 0)
  }

  claim if rule is :gap(field, base, low, high) and record.obeys(widened(rule, margin)) {
    (low.value() < 0 or record.number(field) >= record.number(base))
      and (high.value() > 0 or record.number(field) <= record.number(base))
  }
}
