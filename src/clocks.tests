import big { Integer }

fn relation(a: Int, b: Int, c: Int) -> Rule {
  terms = [(a, "a"), (b, "b"), (c, "c"), (7, "free")]
  :linear(
    terms.map(((n, field)) => Term { coefficient: Integer.from_int(n), field }),
    Integer.from_int(0),
  )
}

test "clocks only allow a rule that no move affects" {
  clocks = Clocks([["a", "b"], ["c"]], ["a", "b", "c", "free"])
  zero = Integer.from_int(0)
  expect clocks.allow(:range("free", 0, 1)) and not clocks.allow(:range("c", 0, 1))
  expect clocks.allow(:ordering("a", "b", true)) and not clocks.allow(:ordering("a", "free", true))
  expect clocks.allow(:gap("b", "a", zero, zero)) and not clocks.allow(:gap("c", "a", zero, zero))
  expect clocks.allow(relation(2, -2, 0)) and not clocks.allow(relation(2, -1, -1))
}
