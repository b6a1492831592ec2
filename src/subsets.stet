// Steps through the ways to choose some positions out of 0..count. The subsets of the first n
// positions all come before any that has a later one, so a search that's cut short has still
// finished with the first fields.

// A subset's positions are in rising order.
pub spec fn is_subset(chosen: [Size], count: Int) -> Bool {
  (every at in chosen { at < count }) and every i in 1..chosen.size { chosen[i - 1] < chosen[i] }
}

pub fn first(size: Size) -> List<Size> {
  claim result.size == size and every i, at in result { at == i }

  List.filled_by(size, i => Size(i))
}

// Moves on to the next subset, or returns false after the last.
pub fn advance(edit chosen: [Size], count: Size) -> Bool {
  proved require is_subset(chosen, count)
  claim is_subset(chosen, count)

  for i in 0..chosen.size {
    bound = if i + 1 < chosen.size { chosen[i + 1] } else { count }
    if chosen[i] + 1 < bound {
      chosen[i] += 1
      for earlier in 0..i { chosen[earlier] = earlier }
      return true
    }
  }

  false
}

test "every subset comes once, with the earlier positions first" {
  var chosen = first(3), seen = List<Text>()
  loop {
    seen.push(chosen.map(at => "{at}").join(""))
    if not advance(edit chosen, 5) { break }
  }

  expect seen == ["012", "013", "023", "123", "014", "024", "124", "034", "134", "234"]
}
