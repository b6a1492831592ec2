// What a finding is, and what it means for a record to pass one.

import big { Integer }
import json { Json }

import ./any_record { AnyRecord }
import ./exact_sum { ExactSum }
import ./wording

// What an accessor returns for one field of one record.
pub type Value = integer(Int) | category(Text)

pub data Term { coefficient: Integer, field: Text }

// A rule about integers is broken by a category in any of its fields, and the other way round.
pub type Rule =
  // The field holds one of these categories.
  | one_of(field: Text, categories: Set<Text>)
  // low <= field <= high
  | range(field: Text, low: Int, high: Int)
  // left < right if it's strict, and otherwise left <= right
  | ordering(left: Text, right: Text, is_strict: Bool)
  // The terms add up to exactly the constant.
  | linear(terms: List<Term>, constant: Integer)
  // low <= field - base <= high
  | gap(field: Text, base: Text, low: Integer, high: Integer)

// Met by the records whose field holds this category.
pub data Condition { field: Text, category: Text }

// `support` is the number of samples that met the condition, or all of them if there's none.
pub data Finding { condition: Condition? = none, rule: Rule, support: Size }

pub Finding is Json
pub Rule is Json

pub Finding is Shown {
  fn text(self) -> Text { wording.finding_text(self) }
}

pub Rule is Shown {
  fn text(self) -> Text { wording.rule_text(self) }
}

// A finding is not_applicable to a record that doesn't meet its condition, which isn't a fault.
pub type Verdict = holds | broken | not_applicable

// Runs this finding against a record. `accessor` is only asked for fields that the finding names.
pub fn Finding.check<Record, E>(
  self,
  record: Record,
  accessor: fn(Record, Str) -> Value fails E,
) -> Verdict fails E {
  claim if every field in @fields() { accessor(record, field) succeeds } {
    succeeds
      and (result is :not_applicable) == not applies(@condition, field => accessor(record, field))
      and (result is :broken) == not @is_passed_by(field => accessor(record, field))
  }

  if @condition is some(condition) {
    :category(category) = accessor(record, condition.field) else return :not_applicable
    if category != condition.category { return :not_applicable }
  }

  if @rule.holds(record, accessor) { :holds } else { :broken }
}

internal fn Rule.holds<Record, E>(
  self,
  record: Record,
  accessor: fn(Record, Str) -> Value fails E,
) -> Bool fails E {
  claim if every field in @fields() { accessor(record, field) succeeds } {
    succeeds and result == @is_true_of(field => accessor(record, field))
  }

  match self {
    :one_of(field, categories) =>
      accessor(record, field) is :category(name) and categories.has(name)
    :range(field, low, high) => accessor(record, field) is :integer(n) and low <= n <= high
    :ordering(left, right, is_strict) => {
      :integer(a) = accessor(record, left) else return false
      :integer(b) = accessor(record, right) else return false
      if is_strict { a < b } else { a <= b }
    }
    :linear(terms, constant) => {
      var sum = ExactSum()
      for at, term in terms {
        invariant if every field in @fields() { accessor(record, field) succeeds } {
          are_integers(terms[..at], field => accessor(record, field))
            and sum.value() == total_of(terms[..at], field => accessor(record, field))
        }

        :integer(n) = accessor(record, term.field) else return false
        sum.add_big_product(term.coefficient, n)
      }

      sum.total().compare(constant) == 0
    }
    :gap(field, base, low, high) => {
      :integer(a) = accessor(record, field) else return false
      :integer(b) = accessor(record, base) else return false
      difference = Integer.from_i128(i128(a) - b)
      low.compare(difference) <= 0 and difference.compare(high) <= 0
    }
  }
}

// If the rule lists just one category, this is the condition of having it.
internal fn Rule.only_category(self) -> Condition? {
  claim every record: AnyRecord {
    if record.obeys(self) { record.meets(result) }
  }

  :one_of(field, categories) = self else return none
  if categories.size == 1 { Condition { field, category: categories.key_at(0) } } else { none }
}

// The claims throughout the package are written in terms of these definitions, whose arithmetic is
// exact. `value_of` stands for a record.

pub spec fn Finding.is_passed_by(self, value_of: fn(Str) -> Value) -> Bool {
  not applies(@condition, value_of) or @rule.is_true_of(value_of)
}

pub spec fn applies(condition: Condition?, value_of: fn(Str) -> Value) -> Bool {
  if condition is some(given) { value_of(given.field) == :category(given.category) } else { true }
}

pub spec fn Rule.is_true_of(self, value_of: fn(Str) -> Value) -> Bool {
  match self {
    :one_of(field, categories) => value_of(field) is :category(name) and categories.has(name)
    :range(field, low, high) => value_of(field) is :integer(n) and low <= n <= high
    :ordering(left, right, is_strict) => {
      value_of(left) is :integer(a)
        and value_of(right) is :integer(b)
        and (a < b or (a == b and not is_strict))
    }
    :linear(terms, constant) =>
      are_integers(terms, value_of) and total_of(terms, value_of) == constant.value()
    :gap(field, base, low, high) => {
      value_of(field) is :integer(a)
        and value_of(base) is :integer(b)
        and low.value() <= a - b <= high.value()
    }
  }
}

pub spec fn Finding.fields(self) -> [Text] {
  if @condition is some(given) { [given.field] + @rule.fields() } else { @rule.fields() }
}

pub spec fn Rule.fields(self) -> [Text] {
  match self {
    :one_of(field, _) | :range(field, _, _) => [field]
    :ordering(left, right, _) => [left, right]
    :linear(terms, _) => terms.map(term => term.field)
    :gap(field, base, _, _) => [field, base]
  }
}

pub spec fn Rule.has_sorted_categories(self) -> Bool {
  if self is :one_of(_, categories) { categories.keys().is_sorted() } else { true }
}

pub spec fn are_integers(terms: [Term], value_of: fn(Str) -> Value) -> Bool {
  every term in terms { value_of(term.field) is :integer(_) }
}

pub spec fn total_of(terms: [Term], value_of: fn(Str) -> Value) -> Int {
  terms.sum(term => term.coefficient.value() * value_of(term.field).number())
}

pub spec fn Value.number(self) -> Int {
  if self is :integer(n) { n } else { 0 }
}
