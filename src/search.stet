// Walks through the candidates, each a set of fields in one group of a table's rows, and collects
// the rules that they obey.

import ./budget { Budget }
import ./clocks { Clocks }
import ./divisors { exact_quotient }
import ./findings { Condition, Finding, Rule }
import ./options { Limit, Options }
import ./relations { RelationFinder }
import ./report_order { Ordering, in_report_order }
import ./series { Series, have_same_rows }
import ./simple_rules { categories_of, gap_of, ordering_of, range_of }
import ./subsets
import ./table { Groups, Table }

// Searches the groups in turn, for as long as the budget lasts.
pub fn propose(
  table: Table,
  groups: Groups,
  clocks: Clocks,
  options: Options,
  edit budget: Budget,
) -> List<Finding> {
  proved require every _, rows in groups { table.has_rows(rows) }
  claim every finding in result { finding.rule.has_sorted_categories() }

  // The recursion is in big's arithmetic.
  claim never panics except [exact_quotient, "deep recursion"]

  var found = List<Finding>()
  for condition, rows in groups {
    (single, numbers) = search_single_fields(table, condition, rows, clocks, options, edit budget)
    (joint, orderings) = search_field_sets(numbers, options, edit budget)
    rules = in_report_order(single + joint, orderings, groups)
    for rule in take rules { found.push(Finding { condition, rule, support: rows.size }) }
  }

  found
}

// Returns the rules about one field, and the values of the integer fields that were reached.
fn search_single_fields(
  table: Table,
  condition: Condition?,
  rows: [Size],
  clocks: Clocks,
  options: Options,
  edit budget: Budget,
) -> (List<Rule>, List<Series>) {
  proved require table.has_rows(rows)
  claim every series in result.1 { series.values.size == rows.size }
  claim every rule in result.0 { rule.has_sorted_categories() }

  var rules = List<Rule>(), numbers = List<Series>()
  for field, column in table.columns {
    if condition?.field == field { continue }
    if not budget.spend() { break }

    match column {
      :integers(values) => {
        series = Series(field, clocks.of(field), rows.map(row => values[row]))
        if series.clock is none { rules.push(range_of(series)) }
        numbers.push(series)
      }
      :categories(values) => if categories_of(field, values, rows, options) is some(rule) {
        rules.push(rule)
      }
    }
  }

  (rules, numbers)
}

// Returns the linear relations and gaps, and then the orderings. Smaller sets of fields are tried
// first.
fn search_field_sets(
  numbers: [Series],
  options: Options,
  edit budget: Budget,
) -> (List<Rule>, List<Ordering>) {
  proved require have_same_rows(numbers)
  claim every rule in result.0 { rule is not :one_of(..) }
  claim every ordering in result.1 { ordering.rule is not :one_of(..) }

  // Unless the cap stops it, every pair is tried, and every larger set that the caller allows.
  claim every set: List<Size> {
    if not budget.has_refused
        and subsets.is_subset(set, numbers.size)
        and (set.size == 2 or 2 < set.size <= options.max_linear_fields) {
      was_tried(set)
    }
  }

  claim SetSearch.try_set.calls.size == budget.spent - old budget.spent

  var search = SetSearch { max_linear_fields: options.max_linear_fields }

  // Pairs are always tried, for their gaps and orderings.
  for size in 2..min(max(options.max_linear_fields, 2), numbers.size) + 1 {
    invariant every set: List<Size> {
      if not budget.has_refused and subsets.is_subset(set, numbers.size) and 2 <= set.size < size {
        was_tried(set)
      }
    }

    search.try_every_set(numbers, size, edit budget)
  }

  (take search.relations + take search.gaps, take search.orderings)
}

// What has been found so far among the integer fields of one group.
type SetSearch {
  max_linear_fields: Limit,
  finder: RelationFinder = RelationFinder(),
  relations: List<Rule> = [],
  gaps: List<Rule> = [],
  orderings: List<Ordering> = [],
}
  claim every rule in @relations { rule is :linear(..) }
  claim every rule in @gaps { rule is :gap(..) }
  claim every ordering in @orderings { ordering.rule is :ordering(..) }

// Tries each way to choose `size` of the fields, for as long as the budget lasts.
fn SetSearch.try_every_set(edit self, numbers: [Series], size: Size, edit budget: Budget) {
  proved require 0 < size <= numbers.size and have_same_rows(numbers)
  claim terminates

  // Each set that's tried is paid for, and they're all tried unless the budget says no.
  claim SetSearch.try_set.calls.size == budget.spent - old budget.spent
  claim if old budget.has_refused { budget.has_refused }
  claim every set: List<Size> {
    if not budget.has_refused and set.size == size and subsets.is_subset(set, numbers.size) {
      was_tried(set)
    }
  }

  var chosen = subsets.first(size)
  loop {
    // `chosen` is always a set of the right size, and those that come before it have been tried.
    invariant chosen.size == size and subsets.is_subset(chosen, numbers.size)
    invariant SetSearch.try_set.calls.size == budget.spent - old budget.spent
    invariant every set: List<Size> {
      if subsets.is_subset(set, numbers.size) and subsets.comes_before(set, chosen) {
        was_tried(set)
      }
    }

    decreases budget.cap - budget.spent

    if not budget.spend() { return }
    @try_set(numbers, chosen)
    prove every set: List<Size> {
      if set.size == size and subsets.is_subset(set, numbers.size) {
        was_tried(set) or subsets.comes_before(chosen, set)
      }
    } by {
      subsets.one_comes_first(set, chosen)
    }

    if not subsets.advance(edit chosen, numbers.size) { return }
  }
}

spec fn was_tried(set: [Size]) -> Bool {
  any SetSearch.try_set(_, _, chosen) returned _ { chosen == set }
}

fn SetSearch.try_set(edit self, numbers: [Series], chosen: [Size]) {
  proved require chosen.size > 0 and subsets.is_subset(chosen, numbers.size)
  proved require have_same_rows(numbers)

  // Two fields can only be compared if they move together, or neither moves.
  if chosen is [a, b] and numbers[a].clock == numbers[b].clock {
    if numbers[a].clock is not none { @gaps.push(gap_of(numbers[b], numbers[a])) }
    @try_ordering(numbers[a], numbers[b])
    @try_ordering(numbers[b], numbers[a])
  }

  if chosen.size <= @max_linear_fields and @finder.relation_among(numbers, chosen) is some(rule) {
    @relations.push(rule)
  }
}

fn SetSearch.try_ordering(edit self, left: Series, right: Series) {
  proved require left.values.size == right.values.size

  if ordering_of(left, right) is some(rule) { @orderings.push(Ordering(rule, left, right)) }
}
