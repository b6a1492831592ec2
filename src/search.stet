// Proposes the rules that some rows of a table obey.

import ./budget { Budget }
import ./findings { Finding, Rule }
import ./options { Options }
import ./relations { RelationFinder, Series }
import ./subsets
import ./table { Table }

pub fn propose(table: Table, options: Options, edit budget: Budget) -> List<Finding> {
  if table.size < options.min_support { return [] }

  var rules = List<Rule>(), numbers = List<Series>()
  for field, column in table.columns {
    if not budget.spend() { break }

    match column {
      :integers(values) => {
        rules.push(range_of(field, values))
        numbers.push(Series(field, values))
      }
      :categories(values) => if categories_of(field, values, options.max_categories) is some(rule) {
        rules.push(rule)
      }
    }
  }

  // Pairs are always tried, for their orderings.
  var finder = RelationFinder()
  for size in 2..=min(max(options.max_linear_fields, 2), numbers.size) {
    each_candidate(numbers.size, size, edit budget, chosen => {
      if chosen is [a, b] {
        if ordering_of(numbers[a], numbers[b]) is some(rule) { rules.push(rule) }
        if ordering_of(numbers[b], numbers[a]) is some(rule) { rules.push(rule) }
      }

      if size <= options.max_linear_fields
          and finder.relation_among(numbers, chosen) is some(rule) {
        rules.push(rule)
      }
    })
  }

  rules.map(rule => Finding { rule, support: table.size })
}

// Visits each way to choose `size` positions out of 0..count, for as long as the budget lasts.
fn each_candidate(count: Size, size: Size, edit budget: Budget, visit: fn([Size])) {
  require size <= count

  var chosen = subsets.first(size)
  while budget.spend() {
    visit(chosen)
    if not subsets.advance(edit chosen, count) { return }
  }
}

fn range_of(field: Str, values: [Int]) -> Rule {
  var low = values[0], high = values[0]
  for value in values {
    low = min(low, value)
    high = max(high, value)
  }

  :range(field, low, high)
}

fn categories_of(field: Str, values: [Text], max_categories: Int) -> Rule? {
  var seen = Set<Text>()
  for value in values {
    seen.add(value)
    if seen.size > max_categories { return none }
  }

  // A Set remembers its order, which mustn't be that of the samples.
  :one_of(field, Set.of(seen.keys().sorted()))
}

// The strongest of left < right and left <= right that holds.
fn ordering_of(left: Series, right: Series) -> Rule? {
  var is_strict = true
  for row, value in left.values {
    if value > right.values[row] { return none }
    if value == right.values[row] { is_strict = false }
  }

  :ordering(left.field, right.field, is_strict)
}
