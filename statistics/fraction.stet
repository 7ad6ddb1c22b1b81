// Exact results that are fractions, and the figures that results are rounded to.

import big { Integer }

part proofs/fraction

// An exact result, in lowest terms, so that == compares values.
pub type Fraction { pub readonly numerator: Integer, pub readonly denominator: Integer }
  claim @denominator.value() > 0

pub Fraction is Equal

// Whether it's exactly top / bottom.
pub spec fn Fraction.is_ratio(self, top: Int, bottom: Int) -> Bool {
  bottom > 0 and @numerator.value() * bottom == top * @denominator.value()
}

pub spec fn ten_to(exponent: Int) -> Int {
  claim result > 0

  big.power(10, exponent)
}

// A fraction prints exactly, as "-2/3" or "5".
pub Fraction is Shown {
  fn text(self) -> Text {
    if @denominator.to_int() == 1 { "{@numerator}" } else { "{@numerator}/{@denominator}" }
  }
}

// A decimal that's ready to publish. Its value is units / 10^places.
pub data Figure { units: Integer, places: Size }

// A figure prints with all of its places, and zero has no sign.
pub Figure is Shown {
  fn text(self) -> Text {
    claim spells(result, @units.value(), @places)

    sign = if @units.sign() < 0 { "-" } else { "" }
    digits = @units.magnitude.decimal().pad_start(@places + 1, '0')
    proof padding_keeps_value(@units.magnitude.value(), @places + 1)
    point = digits.size - @places
    proof point_reads_back(digits, @units.value(), @places)
    if @places == 0 { "{sign}{digits}" } else { "{sign}{digits[..point]}.{digits[point..]}" }
  }
}

// Whether a text reads as units / 10^places: a minus sign if that's negative, at least one digit,
// and then a point and a digit for each place, if there are any.
spec fn spells(text: [u8], units: Int, places: Int) -> Bool {
  start = Int(units < 0)
  point = if places == 0 { text.size } else { text.size - places - 1 }
  if not (places >= 0 and start < point) { return false }
  digits = text[start..point] + text[text.size - places..]
  (units >= 0 or text[0] == '-')
    and (places == 0 or text[point] == '.')
    and (every digit in digits { '0' <= digit <= '9' })
    and value_of_digits(digits, 10) == units.abs()
}

pub fn Fraction.zero() -> Fraction {
  claim result.is_ratio(0, 1)

  Fraction { numerator: Integer.from_int(0), denominator: Integer.from_int(1) }
}

// Returns numerator / denominator * 10^exponent.
pub fn scaled(numerator: Integer, denominator: Integer, exponent: Int) -> Fraction {
  require not denominator.negative and not denominator.is_zero()

  claim result.numerator.value() * denominator.value() * big.power(10, -exponent)
    == numerator.value() * big.power(10, exponent) * result.denominator.value()

  top = numerator.mul(power_of_ten(max(exponent, 0)))
  bottom = denominator.mul(power_of_ten(max(-exponent, 0)))
  common = top.magnitude.gcd(bottom.magnitude).to_integer()
  Fraction { numerator: divide_exactly(top, common), denominator: divide_exactly(bottom, common) }
}

type Positive = Int where it > 0

// Returns a whole number divided by the product of some Ints. It's quicker to cancel those one at a
// time than to find a common factor of two big integers.
pub fn over_product(take numerator: Integer, factors: [Int]) -> Fraction {
  require every factor in factors { factor > 0 }

  claim result.numerator.value() * product(factors, factors.size)
    == old numerator.value() * result.denominator.value()

  var top = numerator, bottom = Integer.from_int(1)
  for factor in factors {
    common = common_factor(top, factor)
    if factor % common != 0 { panic("a factor leaves no remainder") }
    if common > 1 { top = divide_exactly(top, Integer.from_int(common)) }
    bottom = bottom.mul_int(factor / common)
  }

  Fraction { numerator: top, denominator: bottom }
}

spec fn product(factors: [Int], count: Int) -> Int {
  if 0 < count <= factors.size { product(factors, count - 1) * factors[count - 1] } else { 1 }
}

fn common_factor(number: Integer, other: Positive) -> Positive {
  var remainder: u64 = 0
  for limb in reverse number.magnitude.limbs { remainder = remainder.div_wide(limb, u64(other)).1 }
  Int(remainder.gcd(u64(other)))
}

// Rounds to a number of decimal places. By default, a tie goes to the even digit.
pub fn Fraction.round(self, places: Size, rounding: Round = :half_even) -> Figure {
  spec exact = @numerator.value() * big.power(10, places)
  spec error = result.units.value() * @denominator.value() - exact

  claim result.places == places
  claim big.is_rounded_quotient(result.units.value(), exact, @denominator.value(), rounding)

  // No rule is out by a whole unit in the last place, and the default is never out by over half.
  claim -@denominator.value() < error < @denominator.value()
  claim if rounding is :half_even { -@denominator.value() <= 2 * error <= @denominator.value() }

  units = @numerator.mul(power_of_ten(places)).div_rounded(@denominator, rounding)
    else panic("a denominator isn't zero")
  Figure { units, places }
}

// Divides by a number that's known to be a factor.
pub fn divide_exactly(dividend: Integer, divisor: Integer) -> Integer {
  claim result.value() * divisor.value() == dividend.value()

  division = dividend.div_rem_truncated(divisor) else panic("a factor isn't zero")
  if not division.remainder.is_zero() { panic("a factor leaves no remainder") }
  division.quotient
}

pub fn power_of_ten(exponent: Size) -> Integer {
  claim result.value() == big.power(10, exponent)

  if exponent > 18 { return Integer.from_int(10).pow(exponent) }
  var power = 1
  for _ in 0..exponent { power *= 10 }
  Integer.from_int(power)
}
