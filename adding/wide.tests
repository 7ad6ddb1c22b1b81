test "a total is the sum of what was added at each place" (amounts: List<(Place, Int)>) {
  var total = Wide.zero(), expected = Integer.from_int(0)
  for (place, amount) in amounts {
    total.add_at(place, amount)
    expected = expected.add(Integer.from_int(amount).shl(27 * place))
  }

  expect total.carried() == expected
}

test "words of opposite signs cancel" {
  var total = Wide.zero()
  total.add_at(1, 1)
  total.add_at(0, -base)
  expect total.carried().is_zero()
}

test "a word has room for 2^63 of the largest rows" {
  var total = Wide.zero()
  total.add_at(6, -(1 << 56))
  for _ in 0..63 { total.add(copy total) }
  expect total.carried() == Integer.from_int(-1).shl(56 + 63 + 6 * 27)
}

test "a number of up to 252 bits is held exactly" (limbs: [u64; 4], is_negative: Bool, shift: u8) {
  magnitude = big.Nat.from_limbs(limbs).shr(4 + Int(shift))
  number = Integer.from_sign_and_magnitude(is_negative, magnitude)
  expect Wide.of(number).carried() == number
}

test "a word has room for 2^63 numbers that are each within 2^189" {
  number = Integer.from_int(1).shl(189).sub_int(each(0, 1)).mul_int(each(1, -1))
  var total = Wide.of(number)
  for _ in 0..63 { total.add(copy total) }
  expect total.carried() == number.shl(63)
}

test "a total is carried on each side of what an i128 holds, from any place" {
  edge = Integer.from_int(each(1, -1)).shl(127 + digit_bits * each(0..5))
  number = edge.add_int(each(-1, 0, 1))
  expect Wide.of(number).carried() == number
}
