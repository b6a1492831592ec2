// The order of one group's findings. The groups themselves come in the order of `Table.groups`.
//
// Of two rules that say the same thing, pruning keeps the earlier, so this order also decides
// what's dropped.

import ./findings { Rule }
import ./series { Series }
import ./table { Groups }

// The parts of a group's findings, from first to last. Exact rules come before bounds, so that
// they're the ones that are kept.
type Section =
  // A category that contains this group. The smallest is first, because pruning then knows a
  // country's currency by the time that it gets to a city's.
  | containing_category
  // A category that every sample has. It's larger than any of those, and isn't a group itself.
  | universal_category
  | list
  | constant
  | relation
  | range
  | gap
  | ordering

// An ordering, with how far its right field is above its left, added up over the group's samples.
pub data Ordering { rule: Rule, total_difference: i128 }

pub fn Ordering.new(take rule: Rule, left: Series, right: Series) -> Ordering {
  Ordering { rule, total_difference: right.total - left.total }
}

// Rules that tie stay in the order that the search found them.
pub fn in_report_order(
  take rules: List<Rule>,
  take orderings: List<Ordering>,
  groups: Groups,
) -> List<Rule> {
  // No rule is added or changed.
  claim every rule in result {
    (any given in old rules { identical(given, rule) })
      or any ordering in old orderings { identical(ordering.rule, rule) }
  }

  // If a < b < c, this puts a < c after the two orderings that imply it.
  orderings.sort_by(ordering => ordering.total_difference)

  // Copying lays them out in memory in their new order, which makes pruning a tenth faster.
  rules.reserve(orderings.size)
  for ordering in orderings { rules.push(copy ordering.rule) }

  rules.sort_by(rule => {
    (section, size) = place_of(rule, groups)
    (Int(section), size)
  })

  rules
}

// Returns a rule's section, and for a containing category, its number of samples.
fn place_of(rule: Rule, groups: Groups) -> (Section, Size) {
  match rule {
    :one_of(..) => {
      category = rule.only_category() else return (:list, 0)
      rows = groups.get(category) else return (:universal_category, 0)
      (:containing_category, rows.size)
    }
    :range(_, low, high) if low == high => (:constant, 0)
    :linear(..) => (:relation, 0)
    :range(..) => (:range, 0)
    :gap(..) => (:gap, 0)
    :ordering(..) => (:ordering, 0)
  }
}
