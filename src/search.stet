// Proposes the rules that each group of a table's rows obeys.

import big { Integer }

import ./budget { Budget }
import ./clocks { Clocks }
import ./divisors { exact_quotient }
import ./findings { Condition, Finding, Rule }
import ./options { Limit, Options }
import ./relations { RelationFinder }
import ./report_order { Ordering, in_report_order }
import ./series { Series, have_same_rows }
import ./subsets
import ./table { Groups, Table }

// Searches the groups in turn, for as long as the budget lasts.
pub fn propose(
  table: Table,
  groups: Groups,
  clocks: Clocks,
  options: Options,
  edit budget: Budget,
) -> List<Finding> {
  proved require every _, rows in groups { table.has_rows(rows) }
  claim every finding in result { finding.rule.has_sorted_categories() }

  // The recursion is in big's arithmetic.
  claim never panics except [exact_quotient, "deep recursion"]

  var found = List<Finding>()
  for condition, rows in groups {
    (single, numbers) = search_single_fields(table, condition, rows, clocks, options, edit budget)
    (joint, orderings) = search_field_sets(numbers, options, edit budget)
    rules = in_report_order(single + joint, orderings, groups)
    for rule in take rules { found.push(Finding { condition, rule, support: rows.size }) }
  }

  found
}

// Returns the rules about one field, and the values of the integer fields that were reached.
fn search_single_fields(
  table: Table,
  condition: Condition?,
  rows: [Size],
  clocks: Clocks,
  options: Options,
  edit budget: Budget,
) -> (List<Rule>, List<Series>) {
  proved require table.has_rows(rows)
  claim every series in result.1 { series.values.size == rows.size }
  claim every rule in result.0 { rule.has_sorted_categories() }

  var rules = List<Rule>(), numbers = List<Series>()
  for field, column in table.columns {
    if condition?.field == field { continue }
    if not budget.spend() { break }

    match column {
      :integers(values) => {
        series = Series(field, clocks.of(field), rows.map(row => values[row]))
        if series.clock is none { rules.push(range_of(series)) }
        numbers.push(series)
      }
      :categories(values) => if categories_of(field, values, rows, options) is some(rule) {
        rules.push(rule)
      }
    }
  }

  (rules, numbers)
}

// Returns the linear relations and gaps, and then the orderings. Smaller sets of fields are tried
// first.
fn search_field_sets(
  numbers: [Series],
  options: Options,
  edit budget: Budget,
) -> (List<Rule>, List<Ordering>) {
  proved require have_same_rows(numbers)
  claim every rule in result.0 { rule is not :one_of(..) }
  claim every ordering in result.1 { ordering.rule is not :one_of(..) }

  // Unless the cap stops it, every pair is tried, and every larger set that the caller allows.
  claim every set: List<Size> {
    if not budget.has_refused
        and subsets.is_subset(set, numbers.size)
        and (set.size == 2 or 2 < set.size <= options.max_linear_fields) {
      was_tried(set)
    }
  }

  claim SetSearch.try_set.calls.size == budget.spent - old budget.spent

  var search = SetSearch { max_linear_fields: options.max_linear_fields }

  // Pairs are always tried, for their gaps and orderings.
  for size in 2..min(max(options.max_linear_fields, 2), numbers.size) + 1 {
    invariant every set: List<Size> {
      if not budget.has_refused and subsets.is_subset(set, numbers.size) and 2 <= set.size < size {
        was_tried(set)
      }
    }

    search.try_every_set(numbers, size, edit budget)
  }

  (take search.relations + take search.gaps, take search.orderings)
}

// What has been found so far among the integer fields of one group.
type SetSearch {
  max_linear_fields: Limit,
  finder: RelationFinder = RelationFinder(),
  relations: List<Rule> = [],
  gaps: List<Rule> = [],
  orderings: List<Ordering> = [],
}
  claim every rule in @relations { rule is :linear(..) }
  claim every rule in @gaps { rule is :gap(..) }
  claim every ordering in @orderings { ordering.rule is :ordering(..) }

// Tries each way to choose `size` of the fields, for as long as the budget lasts.
fn SetSearch.try_every_set(edit self, numbers: [Series], size: Size, edit budget: Budget) {
  proved require 0 < size <= numbers.size and have_same_rows(numbers)
  claim terminates

  // Each set that's tried is paid for, and they're all tried unless the budget says no.
  claim SetSearch.try_set.calls.size == budget.spent - old budget.spent
  claim if old budget.has_refused { budget.has_refused }
  claim every set: List<Size> {
    if not budget.has_refused and set.size == size and subsets.is_subset(set, numbers.size) {
      was_tried(set)
    }
  }

  var chosen = subsets.first(size)
  loop {
    // `chosen` is always a set of the right size, and those that come before it have been tried.
    invariant chosen.size == size and subsets.is_subset(chosen, numbers.size)
    invariant SetSearch.try_set.calls.size == budget.spent - old budget.spent
    invariant every set: List<Size> {
      if subsets.is_subset(set, numbers.size) and subsets.comes_before(set, chosen) {
        was_tried(set)
      }
    }

    decreases budget.cap - budget.spent

    if not budget.spend() { return }
    @try_set(numbers, chosen)
    prove every set: List<Size> {
      if set.size == size and subsets.is_subset(set, numbers.size) {
        was_tried(set) or subsets.comes_before(chosen, set)
      }
    } by {
      subsets.one_comes_first(set, chosen)
    }

    if not subsets.advance(edit chosen, numbers.size) { return }
  }
}

spec fn was_tried(set: [Size]) -> Bool {
  any SetSearch.try_set(_, _, chosen) returned _ { chosen == set }
}

fn SetSearch.try_set(edit self, numbers: [Series], chosen: [Size]) {
  proved require chosen.size > 0 and subsets.is_subset(chosen, numbers.size)
  proved require have_same_rows(numbers)

  // Two fields can only be compared if they move together, or neither moves.
  if chosen is [a, b] and numbers[a].clock == numbers[b].clock {
    if numbers[a].clock is not none { @gaps.push(gap_of(numbers[b], numbers[a])) }
    @try_ordering(numbers[a], numbers[b])
    @try_ordering(numbers[b], numbers[a])
  }

  if chosen.size <= @max_linear_fields and @finder.relation_among(numbers, chosen) is some(rule) {
    @relations.push(rule)
  }
}

fn SetSearch.try_ordering(edit self, left: Series, right: Series) {
  proved require left.values.size == right.values.size

  if ordering_of(left, right) is some(rule) { @orderings.push(Ordering(rule, left, right)) }
}

fn range_of(series: Series) -> Rule {
  // It's the narrowest range that has all of the values.
  claim result is :range(field, least, greatest)
    and field == series.field
    and series.values.has(least)
    and series.values.has(greatest)
    and every value in series.values { least <= value <= greatest }

  var low = series.values[0], high = series.values[0]
  for value in series.values {
    low = min(low, value)
    high = max(high, value)
  }

  :range(series.field, low, high)
}

fn gap_of(series: Series, base: Series) -> Rule {
  proved require series.values.size == base.values.size

  // They're the narrowest bounds that have all of the differences.
  claim result is :gap(field, subtracted, least, greatest)
    and field == series.field
    and subtracted == base.field
    and (any row, value in series.values { value - base.values[row] == least.value() })
    and (any row, value in series.values { value - base.values[row] == greatest.value() })
    and every row, value in series.values {
      least.value() <= value - base.values[row] <= greatest.value()
    }

  first = i128(series.values[0]) - base.values[0]
  var low = first, high = first
  for row, value in series.values {
    invariant any at, reached in series.values { reached - base.values[at] == low }
    invariant any at, reached in series.values { reached - base.values[at] == high }

    difference = i128(value) - base.values[row]
    low = min(low, difference)
    high = max(high, difference)
  }

  :gap(series.field, base.field, Integer.from_i128(low), Integer.from_i128(high))
}

fn categories_of(field: Str, values: [Text], rows: [Size], options: Options) -> Rule? {
  proved require every row in rows { row < values.size }

  // It lists just the categories that these rows have.
  claim if result is some(rule) {
    rule is :one_of(name, listed)
      and name == field
      and listed.size <= options.max_categories
      and rule.has_sorted_categories()
      and (every row in rows { listed.has(values[row]) })
      and every category in listed {
        any row in rows { values[row] == category }
      }
  }

  // There's a list just when it's short enough, unless several rows all have different categories.
  spec are_all_different = rows.size >= 2 and rows.all_distinct(row => values[row])

  claim if are_all_different { result is none }
  claim every names: List<Text> {
    if names.size <= options.max_categories and every row in rows { names.has(values[row]) } {
      are_all_different or result is not none
    }
  }

  var seen = Set<Text>()
  for done, row in rows {
    // `seen` grows by one for each row, until a category repeats.
    invariant every earlier in rows[..done] { seen.has(values[earlier]) }
    invariant every category in seen {
      any earlier in rows[..done] { values[earlier] == category }
    }

    invariant seen.size <= done and seen.size <= options.max_categories
    invariant (seen.size == done) == rows[..done].all_distinct(earlier => values[earlier])

    seen.add(values[row])
    if seen.size > options.max_categories {
      prove every names: List<Text> {
        if every other in rows { names.has(values[other]) } { seen.size <= names.size }
      } by {
        pigeonhole(seen.keys(), category => category, names)
      }

      return none
    }
  }

  // If each row has a category of its own, as with ids, the next record probably will too.
  if seen.size >= 2 and seen.size == rows.size { return none }

  // A Set remembers its order, which mustn't be that of the samples.
  :one_of(field, Set.of(seen.keys().sorted()))
}

// The strongest of left < right and left <= right that holds.
fn ordering_of(left: Series, right: Series) -> Rule? {
  proved require left.values.size == right.values.size
  claim (result is not none) == every row, value in left.values { value <= right.values[row] }
  claim if result is some(rule) {
    rule is :ordering(lower, upper, strict)
      and lower == left.field
      and upper == right.field
      and strict == every row, value in left.values { value < right.values[row] }
  }

  var is_strict = true
  for row, value in left.values {
    if value > right.values[row] { return none }
    if value == right.values[row] { is_strict = false }
  }

  :ordering(left.field, right.field, is_strict)
}
