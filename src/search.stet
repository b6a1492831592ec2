// Proposes the rules that some rows of a table obey.

import ./findings { Finding, Rule }
import ./options { Options }
import ./table { Table }

pub fn propose(table: Table, options: Options) -> List<Finding> {
  var found = List<Finding>()
  if table.size < options.min_support { return found }

  for field, column in table.columns {
    rule: Rule? = match column {
      :integers(values) => range_of(field, values)
      :categories(values) => categories_of(field, values, options.max_categories)
    }

    if rule is some(known) { found.push(Finding { rule: known, support: table.size }) }
  }

  found
}

fn range_of(field: Str, values: [Int]) -> Rule {
  var low = values[0], high = values[0]
  for value in values {
    low = min(low, value)
    high = max(high, value)
  }

  :range(field, low, high)
}

fn categories_of(field: Str, values: [Text], max_categories: Int) -> Rule? {
  var seen = Set<Text>()
  for value in values {
    seen.add(value)
    if seen.size > max_categories { return none }
  }

  // A Set remembers its order, which mustn't be that of the samples.
  :one_of(field, Set.of(seen.keys().sorted()))
}
