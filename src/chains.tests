import random

// The links all hold of one record, as the orderings of a group do. Over 64 fields take two words.
test "just the orderings that a chain leads to are implied, in any order of links" (seed: u32) {
  var rng = random.new(seed), chains = Chains()
  values = List.filled_by(each(6, 70), _ => rng.below(5))

  // The strongest chain between each pair: 0 for none, 1 for a loose one and 2 for a strict one.
  var best = values.map(_ => values.map(_ => 0))
  for _ in 0..rng.below(4 * values.size) {
    (left, right) = (rng.below(values.size), rng.below(values.size))
    if values[left] > values[right] { continue }
    is_strict = values[left] < values[right] and rng.chance(0.3)
    chains.add("{left}", "{right}", is_strict)
    best[left][right] = max(best[left][right], 1 + Int(is_strict))
  }

  for middle in 0..values.size {
    for left in 0..values.size {
      for right in 0..values.size {
        (first, second) = (best[left][middle], best[middle][right])
        if first > 0 and second > 0 {
          best[left][right] = max(best[left][right], max(first, second))
        }
      }
    }
  }

  for left, row in best {
    for right, strength in row {
      expect left == right or chains.imply("{left}", "{right}", false) == (strength >= 1)
      expect chains.imply("{left}", "{right}", true) == (strength == 2)
    }
  }
}
