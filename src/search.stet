// Proposes the rules that each group of a table's rows obeys.

import ./budget { Budget }
import ./findings { Condition, Finding, Rule }
import ./options { Options }
import ./relations { RelationFinder, Series }
import ./subsets
import ./table { Groups, Table }

// Searches the groups in turn, for as long as the budget lasts.
pub fn propose(
  table: Table,
  groups: Groups,
  options: Options,
  edit budget: Budget,
) -> List<Finding> {
  var found = List<Finding>()
  for condition, rows in groups {
    (single, numbers) = search_single_fields(table, condition, rows, options, edit budget)
    rules = (single + search_field_sets(numbers, options, edit budget)).sorted_by(preference)
    for rule in take rules { found.push(Finding { condition, rule, support: rows.size }) }
  }

  found
}

// Of two rules that say the same thing, pruning keeps the earlier, so exact ones go first.
fn preference(rule: Rule) -> Int {
  match rule {
    :one_of(..) => 0
    :range(_, low, high) if low == high => 1
    :linear(..) => 2
    :range(..) => 3
    :ordering(..) => 4
  }
}

// Returns the rules about one field, and the values of the integer fields that were reached.
fn search_single_fields(
  table: Table,
  condition: Condition?,
  rows: [Size],
  options: Options,
  edit budget: Budget,
) -> (List<Rule>, List<Series>) {
  var rules = List<Rule>(), numbers = List<Series>()
  for field, column in table.columns {
    if condition?.field == field { continue }
    if not budget.spend() { break }

    match column {
      :integers(values) => {
        series = Series(field, rows.map(row => values[row]))
        rules.push(range_of(series))
        numbers.push(series)
      }
      :categories(values) => if categories_of(field, values, rows, options) is some(rule) {
        rules.push(rule)
      }
    }
  }

  (rules, numbers)
}

// Returns the orderings and linear relations, trying smaller sets of fields first.
fn search_field_sets(numbers: [Series], options: Options, edit budget: Budget) -> List<Rule> {
  var relations = List<Rule>(), orderings = List<Ordering>(), finder = RelationFinder()

  // Pairs are always tried, for their orderings.
  for size in 2..=min(max(options.max_linear_fields, 2), numbers.size) {
    each_candidate(numbers.size, size, edit budget, chosen => {
      if chosen is [a, b] {
        if ordering_of(numbers[a], numbers[b]) is some(found) { orderings.push(found) }
        if ordering_of(numbers[b], numbers[a]) is some(found) { orderings.push(found) }
      }

      if size <= options.max_linear_fields
          and finder.relation_among(numbers, chosen) is some(rule) {
        relations.push(rule)
      }
    })
  }

  // If a < b < c, this puts a < c after the two orderings that imply it.
  orderings.sort_by(ordering => ordering.total_gap)
  relations + orderings.map(ordering => ordering.rule)
}

// Visits each way to choose `size` positions out of 0..count, for as long as the budget lasts.
fn each_candidate(count: Size, size: Size, edit budget: Budget, visit: fn([Size])) {
  require size <= count
  claim terminates

  var chosen = subsets.first(size)
  loop {
    decreases budget.cap - budget.spent

    if not budget.spend() { return }
    visit(chosen)
    if not subsets.advance(edit chosen, count) { return }
  }
}

fn range_of(series: Series) -> Rule {
  var low = series.values[0], high = series.values[0]
  for value in series.values {
    low = min(low, value)
    high = max(high, value)
  }

  :range(series.field, low, high)
}

fn categories_of(field: Str, values: [Text], rows: [Size], options: Options) -> Rule? {
  var seen = Set<Text>()
  for row in rows {
    seen.add(values[row])
    if seen.size > options.max_categories { return none }
  }

  // A Set remembers its order, which mustn't be that of the samples.
  :one_of(field, Set.of(seen.keys().sorted()))
}

data Ordering { rule: Rule, total_gap: i128 }

// The strongest of left < right and left <= right that holds.
fn ordering_of(left: Series, right: Series) -> Ordering? {
  var is_strict = true
  for row, value in left.values {
    if value > right.values[row] { return none }
    if value == right.values[row] { is_strict = false }
  }

  Ordering {
    rule: :ordering(left.field, right.field, is_strict),
    total_gap: right.total - left.total,
  }
}
