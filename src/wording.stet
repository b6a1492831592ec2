// How findings read to a person.

import big { Integer }
import json
import unicode

import ./findings { Finding, Rule, Term }

// As in `when kind is "sale": total = net + tax (12 samples)`.
pub fn finding_text(finding: Finding) -> Text {
  statement = "{rule_text(finding.rule)} ({finding.support.with_noun("sample", "samples")})"
  given = finding.condition else return statement
  "when {name_text(given.field)} is {quote(given.category)}: {statement}"
}

pub fn rule_text(rule: Rule) -> Text {
  match rule {
    :one_of(field, categories) => {
      quoted = categories.map(category => quote(category))
      match quoted {
        [] => "{name_text(field)} has no allowed category"
        [only] => "{name_text(field)} is {only}"
        else => "{name_text(field)} is one of {quoted.join(", ")}"
      }
    }
    :range(field, low, high) if low == high => "{name_text(field)} = {low}"
    :range(field, low, high) => "{low} <= {name_text(field)} <= {high}"
    :ordering(left, right, is_strict) =>
      "{name_text(left)} {if is_strict { "<" } else { "<=" }} {name_text(right)}"
    :linear(terms, constant) => equation_text(terms, constant)
    :gap(field, base, low, high) => {
      difference = "{name_text(field)} - {name_text(base)}"
      if low == high { "{difference} = {low}" } else { "{low} <= {difference} <= {high}" }
    }
  }
}

// A product such as -2*net, or a bare number if it has no field.
data Part { factor: Integer, field: Str? }

// Puts the last term alone on the left, as in "total = net + tax".
fn equation_text(terms: [Term], constant: Integer) -> Text {
  last = terms.last() else return "0 = {constant}"
  var right =
    terms[..terms.size - 1].map(term => Part { factor: term.coefficient.neg(), field: term.field })
  right.push(Part { factor: constant, field: none })
  "{sum_text([Part { factor: last.coefficient, field: last.field }])} = {sum_text(right)}"
}

// Writes what's added before what's subtracted, as in "100 - used".
fn sum_text(parts: [Part]) -> Text {
  var text = ""
  for part in parts.filter(part => part.factor.sign() > 0) {
    text.add("{if text.is_empty() { "" } else { " + " }}{part.magnitude_text()}")
  }

  for part in parts.filter(part => part.factor.sign() < 0) {
    text.add("{if text.is_empty() { "-" } else { " - " }}{part.magnitude_text()}")
  }

  if text.is_empty() { "0" } else { text }
}

fn Part.magnitude_text(self) -> Text {
  magnitude = @factor.abs()
  field = @field else return "{magnitude}"
  if magnitude.to_int() == 1 { name_text(field) } else { "{magnitude}*{name_text(field)}" }
}

// A field may be named by a file's header. Unless that's a plain word, it's quoted, so that it
// can't vanish from a finding or pass for a number or a sum.
pub fn name_text(field: Str) -> Text {
  is_word = field.chars.first() is some(first)
    and can_start_word(first)
    and field.chars.all(c => can_start_word(c) or c.is_digit() or c == '.')

  if is_word { field } else { quote(field) }
}

fn can_start_word(c: Char) -> Bool { unicode.is_letter(c) or c == '_' }

// Returns a JSON string. JSON lets some characters through that would break the line or reverse its
// direction, so those are escaped too.
fn quote(text: Str) -> Text {
  var quoted = ""
  for c in json.quote(text).chars {
    if c.is_unsafe_to_print() { quoted.add(escape(c)) } else { quoted.push_char(c) }
  }

  quoted
}

// JSON writes a character beyond 16 bits as a pair of surrogates.
fn escape(c: Char) -> Text {
  beyond = Int(c) - 0x10000
  if beyond < 0 { return "\\u{Int(c).hex(4)}" }
  "\\u{(0xd800 + beyond / 0x400).hex(4)}\\u{(0xdc00 + beyond % 0x400).hex(4)}"
}
