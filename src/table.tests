test "a table only confirms a finding that its rows bear out" {
  table = Table.read([1, 5], ["n"], (n, _) => Value.integer(n))
  groups = table.groups(1)
  expect table.confirms(groups, Finding { rule: :range("n", 1, 5), support: 2 })
  expect not table.confirms(groups, Finding { rule: :range("n", 1, 4), support: 2 })
  expect not table.confirms(groups, Finding { rule: :range("n", 1, 5), support: 3 })
  expect not table.confirms(groups, Finding { rule: :range("absent", 0, 9), support: 2 })
}
