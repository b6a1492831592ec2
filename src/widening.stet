// Gives findings some room beyond their samples.

import big { Integer }

import ./findings { Finding, Rule }
import ./options { Percentage }

pub fn with_margin(take findings: List<Finding>, margin: Percentage) -> List<Finding> {
  if margin == 0 { return findings }
  findings.map(finding => Finding { ..finding, rule: widened(finding.rule, margin) })
}

fn widened(rule: Rule, margin: Percentage) -> Rule {
  match rule {
    :range(field, low, high) => {
      (least, most) = widened_bounds(Integer.from_int(low), Integer.from_int(high), margin)

      // A field holds an Int, so a bound that stops at the last one allows the same values.
      :range(field, least.to_int() else Int.min_value(), most.to_int() else Int.max_value())
    }
    :gap(field, base, low, high) => {
      (least, most) = widened_bounds(low, high, margin)
      :gap(field, base, least, most)
    }
    :one_of(..) | :ordering(..) | :linear(..) => rule
  }
}

fn widened_bounds(low: Integer, high: Integer, margin: Percentage) -> (Integer, Integer) {
  room = high.sub(low).mul_int(margin).div_rounded(Integer.from_int(100), :ceiling) else never
  (least, most) = (low.sub(room), high.add(room))
  (
    if low.sign() >= 0 and least.sign() < 0 { Integer.from_int(0) } else { least },
    if high.sign() <= 0 and most.sign() > 0 { Integer.from_int(0) } else { most },
  )
}
