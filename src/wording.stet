// How findings read to a person.

import big { Integer }
import json

import ./findings { Finding, Rule, Term }

// As in `when kind is "sale": total = net + tax (12 samples)`.
pub fn finding_text(finding: Finding) -> Text {
  statement = "{rule_text(finding.rule)} ({finding.support.with_noun("sample", "samples")})"
  given = finding.condition else return statement
  "when {given.field} is {json.quote(given.category)}: {statement}"
}

pub fn rule_text(rule: Rule) -> Text {
  match rule {
    :one_of(field, categories) => {
      // Categories come from data, so they're quoted to keep a comma or a line break inside them.
      quoted = categories.map(category => json.quote(category))
      match quoted {
        [] => "{field} has no allowed category"
        [only] => "{field} is {only}"
        else => "{field} is one of {quoted.join(", ")}"
      }
    }
    :range(field, low, high) if low == high => "{field} = {low}"
    :range(field, low, high) => "{low} <= {field} <= {high}"
    :ordering(left, right, is_strict) => "{left} {if is_strict { "<" } else { "<=" }} {right}"
    :linear(terms, constant) => equation_text(terms, constant)
  }
}

// A product such as -2*net, or a bare number if it has no field.
data Part { factor: Integer, field: Str? }

// Puts the last term alone on the left, as in "total = net + tax".
fn equation_text(terms: [Term], constant: Integer) -> Text {
  last = terms.last() else return "0 = {constant}"
  var right =
    terms[..terms.size - 1].map(term => Part { factor: term.coefficient.neg(), field: term.field })
  right.push(Part { factor: constant, field: none })
  "{sum_text([Part { factor: last.coefficient, field: last.field }])} = {sum_text(right)}"
}

// Writes what's added before what's subtracted, as in "100 - used".
fn sum_text(parts: [Part]) -> Text {
  var text = ""
  for part in parts.filter(part => part.factor.sign() > 0) {
    text.add("{if text.is_empty() { "" } else { " + " }}{part.magnitude_text()}")
  }

  for part in parts.filter(part => part.factor.sign() < 0) {
    text.add("{if text.is_empty() { "-" } else { " - " }}{part.magnitude_text()}")
  }

  if text.is_empty() { "0" } else { text }
}

fn Part.magnitude_text(self) -> Text {
  magnitude = @factor.abs()
  field = @field else return "{magnitude}"
  if magnitude.to_int() == 1 { "{field}" } else { "{magnitude}*{field}" }
}
