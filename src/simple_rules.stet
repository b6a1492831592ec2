// Builds the strongest rule of each kind that a group obeys, for one field or one pair. Linear
// relations have a module of their own.

import big { Integer }

import ./findings { Rule }
import ./options { Options }
import ./series { Series }

pub fn range_of(series: Series) -> Rule {
  // It's the narrowest range that has all of the values.
  claim result is :range(field, least, greatest)
    and field == series.field
    and series.values.has(least)
    and series.values.has(greatest)
    and every value in series.values { least <= value <= greatest }

  var low = series.values[0], high = series.values[0]
  for value in series.values {
    low = min(low, value)
    high = max(high, value)
  }

  :range(series.field, low, high)
}

pub fn gap_of(series: Series, base: Series) -> Rule {
  proved require series.values.size == base.values.size

  // They're the narrowest bounds that have all of the differences.
  claim result is :gap(field, subtracted, least, greatest)
    and field == series.field
    and subtracted == base.field
    and (any row, value in series.values { value - base.values[row] == least.value() })
    and (any row, value in series.values { value - base.values[row] == greatest.value() })
    and every row, value in series.values {
      least.value() <= value - base.values[row] <= greatest.value()
    }

  first = i128(series.values[0]) - base.values[0]
  var low = first, high = first
  for row, value in series.values {
    invariant any at, reached in series.values { reached - base.values[at] == low }
    invariant any at, reached in series.values { reached - base.values[at] == high }

    difference = i128(value) - base.values[row]
    low = min(low, difference)
    high = max(high, difference)
  }

  :gap(series.field, base.field, Integer.from_i128(low), Integer.from_i128(high))
}

pub fn categories_of(field: Str, values: [Text], rows: [Size], options: Options) -> Rule? {
  proved require every row in rows { row < values.size }

  // It lists just the categories that these rows have.
  claim if result is some(rule) {
    rule is :one_of(name, listed)
      and name == field
      and listed.size <= options.max_categories
      and rule.has_sorted_categories()
      and (every row in rows { listed.has(values[row]) })
      and every category in listed {
        any row in rows { values[row] == category }
      }
  }

  // There's a list just when it's short enough, unless several rows all have different categories.
  spec are_all_different = rows.size >= 2 and rows.all_distinct(row => values[row])

  claim if are_all_different { result is none }
  claim every names: List<Text> {
    if names.size <= options.max_categories and every row in rows { names.has(values[row]) } {
      are_all_different or result is not none
    }
  }

  var seen = Set<Text>()
  for done, row in rows {
    // `seen` grows by one for each row, until a category repeats.
    invariant every earlier in rows[..done] { seen.has(values[earlier]) }
    invariant every category in seen {
      any earlier in rows[..done] { values[earlier] == category }
    }

    invariant seen.size <= done and seen.size <= options.max_categories
    invariant (seen.size == done) == rows[..done].all_distinct(earlier => values[earlier])

    seen.add(values[row])
    if seen.size > options.max_categories {
      prove every names: List<Text> {
        if every other in rows { names.has(values[other]) } { seen.size <= names.size }
      } by {
        pigeonhole(seen.keys(), category => category, names)
      }

      return none
    }
  }

  // If each row has a category of its own, as with ids, the next record probably will too.
  if seen.size >= 2 and seen.size == rows.size { return none }

  // A Set remembers its order, which mustn't be that of the samples.
  :one_of(field, Set.of(seen.keys().sorted()))
}

// The strongest of left < right and left <= right that holds.
pub fn ordering_of(left: Series, right: Series) -> Rule? {
  proved require left.values.size == right.values.size
  claim (result is not none) == every row, value in left.values { value <= right.values[row] }
  claim if result is some(rule) {
    rule is :ordering(lower, upper, strict)
      and lower == left.field
      and upper == right.field
      and strict == every row, value in left.values { value < right.values[row] }
  }

  var is_strict = true
  for row, value in left.values {
    if value > right.values[row] { return none }
    if value == right.values[row] { is_strict = false }
  }

  :ordering(left.field, right.field, is_strict)
}
