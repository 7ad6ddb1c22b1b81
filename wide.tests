test "a total is the sum of what was added at each place" (amounts: List<(Place, Int)>) {
  var total = Wide.zero(), expected = Integer.from_int(0)
  for (place, amount) in amounts {
    total.add_at(place, amount)
    expected = expected.add(Integer.from_int(amount).shl(27 * place))
  }

  expect total.carried() == expected
}

test "words of opposite signs cancel" {
  var total = Wide.zero()
  total.add_at(1, 1)
  total.add_at(0, -base)
  expect total.carried().is_zero()
}

test "a word has room for 2^63 of the largest rows" {
  var total = Wide.zero()
  total.add_at(6, -(1 << 56))
  for _ in 0..63 { total.add(copy total) }
  expect total.carried() == Integer.from_int(-1).shl(56 + 63 + 6 * 27)
}
