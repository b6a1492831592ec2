// Steps through the ways to choose some positions out of 0..count. The subsets of the first n
// positions all come before any that has a later one, so a search that's cut short has still
// finished with the first fields.

pub spec fn is_subset(chosen: [Size], count: Int) -> Bool {
  is_rising(chosen) and every at in chosen { at < count }
}

pub spec fn is_rising(chosen: [Size]) -> Bool {
  every i in 1..chosen.size { chosen[i - 1] < chosen[i] }
}

// Subsets of one size are compared at the last place where they differ.
pub spec fn comes_before(a: [Size], b: [Size]) -> Bool {
  a.size == b.size and any i in 0..a.size {
    a[i] < b[i] and every j in i + 1..a.size { a[j] == b[j] }
  }
}

pub proof fn one_comes_first(a: [Size], b: [Size]) {
  require a.size == b.size
  claim a == b or comes_before(a, b) or comes_before(b, a)
}

proof fn positions_rise(chosen: [Size]) {
  claim if is_rising(chosen) {
    every i in 0..chosen.size { chosen[i] >= i }
  }
}

pub fn first(size: Size) -> List<Size> {
  claim result.size == size and every i, at in result { at == i }
  claim every other: List<Size> {
    if is_rising(other) { not comes_before(other, result) }
  }

  List.filled_by(size, i => Size(i))
}

// Moves on to the next subset, or returns false after the last.
pub fn advance(edit chosen: [Size], count: Size) -> Bool {
  proved require is_subset(chosen, count)
  claim is_subset(chosen, count)
  claim if result { comes_before(old chosen, chosen) }

  // None is skipped, and none is left at the end.
  claim every other: List<Size> {
    if is_subset(other, count) and comes_before(old chosen, other) {
      result and not comes_before(other, chosen)
    }
  } by {
    positions_rise(other)
  }

  for i in 0..chosen.size {
    // The earlier positions have no room to move up, which is why no subset is skipped.
    invariant every j in 0..i {
      chosen[j] + 1 == if j + 1 < chosen.size { chosen[j + 1] } else { count }
    }

    bound = if i + 1 < chosen.size { chosen[i + 1] } else { count }
    if chosen[i] + 1 < bound {
      chosen[i] += 1
      for earlier in 0..i { chosen[earlier] = earlier }
      return true
    }
  }

  false
}

test "every subset comes once, with the earlier positions first" {
  var chosen = first(3), seen = List<Text>()
  loop {
    seen.push(chosen.map(at => "{at}").join(""))
    if not advance(edit chosen, 5) { break }
  }

  expect seen == ["012", "013", "023", "123", "014", "024", "124", "034", "134", "234"]
}
