fn of(numerator: Int, denominator: Int, exponent: Int = 0) -> Fraction {
  scaled(Integer.from_int(numerator), Integer.from_int(denominator), exponent)
}

fn exact(numerator: Int, denominator: Int, exponent: Int) -> Text {
  "{of(numerator, denominator, exponent)}"
}

test exact {
  0, 7, 0   => "0"
  -4, 6, 0  => "-2/3"
  10, 2, 0  => "5"
  1, 4, 2   => "25"
  25, 1, -3 => "1/40"
}

fn rounded(numerator: Int, denominator: Int, places: Size) -> Text {
  "{of(numerator, denominator).round(places)}"
}

test rounded {
  2, 3, 0    => "1"
  2, 3, 25   => "0.6666666666666666666666667"
  -1, 40, 3  => "-0.025"
  1200, 1, 2 => "1200.00"
  0, 1, 0    => "0"
  1, 8, 2    => "0.12"
  3, 8, 2    => "0.38"
  -5, 2, 0   => "-2"
  -1, 300, 2 => "0.00"
}

test "a figure isn't rounded by way of another" {
  // Rounding to three places first would give 0.015, and then 0.02.
  expect rounded(149, 10_000, 2) == "0.01"
}

test "a figure agrees with the built-in decimals" (top: i32, bottom: u16, rounding: Round) {
  expected = Thousandths.from_ratio(top, Int(bottom) + 1, rounding) else panic("it fits")
  expect "{of(top, Int(bottom) + 1).round(3, rounding)}" == expected.text()
}

type Thousandths = Decimal(3)

test "equal values are equal fractions" (top: i32, bottom: u16, factor: u8) {
  times = Int(factor) + 1
  expect of(times * top, times * (Int(bottom) + 1)) == of(top, Int(bottom) + 1)
}

test "cancelling factors in turn gives lowest terms" (top: Int, wide: Int, factors: List<u16>) {
  words = factors.map(factor => Int(factor) + 1)
  var numerator = Integer.from_int(top).mul_int(wide), denominator = Integer.from_int(1)
  for word in words { denominator = denominator.mul_int(word) }
  expect over_product(numerator, words) == scaled(numerator, denominator, 0)
}
