import ./fraction { scaled }

fn root_of(top: Integer, bottom: Integer) -> Root { Root { signed_square: scaled(top, bottom, 0) } }

fn rounded(top: Int, bottom: Int, places: Size, rounding: Round) -> Text {
  "{root_of(Integer.from_int(top), Integer.from_int(bottom)).round(places, rounding)}"
}

test rounded {
  2, 1, 30, :half_even       => "1.414213562373095048801688724210"
  2, 1, 30, :down            => "1.414213562373095048801688724209"
  -2, 1, 2, :floor           => "-1.42"
  -2, 1, 2, :ceiling         => "-1.41"
  -2, 1, 2, :up              => "-1.42"
  0, 1, 2, :up               => "0.00"
  4, 1, 2, :up               => "2.00"
  1, 9, 3, :up               => "0.334"
  25, 4, 0, :half_even       => "2"
  49, 4, 0, :half_even       => "4"
  -25, 4, 0, :half_up        => "-3"
  49, 4, 0, :half_down       => "3"
  -1, 100_000, 2, :half_even => "0.00"
  -1, 100_000, 2, :floor     => "-0.01"
}

test "the root of a square rounds as the fraction does" (top: i32, bottom: u8) {
  (places, rounding) = (each(0, 1, 3, 25), each(Round.all))
  (numerator, denominator) = (Integer.from_int(top), Integer.from_int(Int(bottom) + 1))
  root = root_of(numerator.mul(numerator.abs()), denominator.mul(denominator))
  expect root.round(places, rounding) == scaled(numerator, denominator, 0).round(places, rounding)
}

test "the least miss of a tie or a whole number counts" (halves: Int, rounding: Round) {
  (miss, finer) = (each(-1, 1), power_of_ten(each(1, 60)))
  number = Integer.from_int(halves)

  // The square and the fraction each miss halves / 2 on the same side, and by less than a half.
  root = root_of(number.mul(number.abs()).mul(finer).add_int(miss), finer.mul_int(4))
  nearby = scaled(number.mul_int(2).add_int(miss), Integer.from_int(4), 0)
  expect root.round(0, rounding) == nearby.round(0, rounding)
}

test "a whole root is right on each side of a square, whatever its length" {
  for bits in 1..700 {
    for offset in -1..=1 {
      root = Integer.from_int(1).shl(bits).add_int(offset)
      square = root.mul(root)
      expect whole_root(square.sub_int(1)) == root.sub_int(1)
      expect whole_root(square) == root
      expect whole_root(square.add(root.mul_int(2))) == root
    }
  }
}
