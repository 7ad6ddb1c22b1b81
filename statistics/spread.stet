// Means, variances, standard deviations, covariances and correlations.

part of sums

// What a weighted sum of squares about the mean is divided by, for n rows of total weight W.
// - `population`: W. The rows are the whole population.
// - `frequency`: W - 1. A weight says how many times its row was observed.
// - `sample`: W * (n - 1) / n. The rows are a sample, and only their relative weights matter.
pub type Divisor = population | frequency | sample

pub fn Sums.mean(self, variable: Str) -> Fraction fails Problem {
  spec x = @column_of(variable)

  claim succeeds == (x > 0 and @are_possible(x, x))
  claim if succeeds {
    result.is_ratio(@units_of(0, x), @units_of(0, 0) * @scale(x))
  }

  column = @column(variable)
  @check_pair(column, column, @spreads[column])
  scaled(@product(0, column), @product(0, 0), -@layout.places(column))
}

pub fn Sums.variance(self, variable: Str, divisor: Divisor) -> Fraction fails Problem {
  spec x = @column_of(variable)

  claim succeeds == @has_covariance(x, x, divisor)
  claim if succeeds { @is_covariance(result, x, x, divisor) }

  // No mistaken withdrawal gets a negative variance published.
  claim if succeeds { result.numerator.value() >= 0 }

  @covariance(variable, variable, divisor)
}

// The square root of the variance, in the variable's own units.
pub fn Sums.standard_deviation(self, variable: Str, divisor: Divisor) -> Root fails Problem {
  spec x = @column_of(variable)

  claim succeeds == @has_covariance(x, x, divisor)
  claim if succeeds { @is_covariance(result.signed_square, x, x, divisor) }
  claim if succeeds { not result.is_negative() }

  Root { signed_square: @variance(variable, divisor) }
}

pub fn Sums.covariance(self, first: Str, second: Str, divisor: Divisor) -> Fraction fails Problem {
  claim succeeds == @has_covariance(@column_of(first), @column_of(second), divisor)
  claim if succeeds {
    @is_covariance(result, @column_of(first), @column_of(second), divisor)
  }

  (a, b) = (@column(first), @column(second))
  joint = centered(@products, a, b)
  @check_pair(a, b, joint)

  // The covariance is joint / (weight * divisor), in the scaled integers. A sample's divisor is
  // W * (n - 1) / n, so its n goes to the numerator, which leaves by_weight * by_count below.
  weight = @product(0, 0)
  (numerator, by_weight, by_count) = match divisor {
    :population => (joint, copy weight, 1)
    :frequency => (joint, weight.sub(power_of_ten(@layout.weight_places)), 1)
    :sample => (joint.mul_int(@rows), copy weight, @rows - 1)
  }

  if by_weight.sign() <= 0 or by_count == 0 { fail Problem.too_few_rows }
  places = @layout.places(a) + @layout.places(b)
  prove ten_to(places) == @scale(a) * @scale(b) by {
    big.exponents_add(10, @layout.places_of(a), @layout.places_of(b))
  }

  prove by_weight.value() * by_count == @divisor_units(divisor).0
    and numerator.value() == centered_units(@products, a, b) * @divisor_units(divisor).1
  over_factors(numerator, weight, by_weight, by_count, places)
}

// The covariance over the product of the standard deviations.
pub fn Sums.correlation(self, first: Str, second: Str) -> Root fails Problem {
  spec x = @column_of(first)
  spec y = @column_of(second)

  claim succeeds == (@has_covariance(x, y, :population) and @varies(x) and @varies(y))
  claim if succeeds { @is_correlation(result, x, y) }

  // No mistaken withdrawal gets one beyond 1 published.
  claim if succeeds { result.is_within_one() }

  (a, b) = (@column(first), @column(second))
  joint = centered(@products, a, b)
  @check_pair(a, b, joint)
  if @spreads[a].is_zero() { fail Problem.constant_variable(first) }
  if @spreads[b].is_zero() { fail Problem.constant_variable(second) }

  // The divisor and the places cancel.
  (top, bottom) = (joint.mul(joint.abs()), @spreads[a].mul(@spreads[b]))
  signed_square = scaled(top, bottom, 0)
  proof ratio_is_within_one(signed_square, top.value(), bottom.value())
  Root { signed_square }
}

// Returns numerator / (weight * by_weight * by_count * 10^places).
fn over_factors(
  take numerator: Integer,
  weight: Integer,
  by_weight: Integer,
  by_count: Int,
  places: Size,
) -> Fraction {
  proved require weight.value() > 0 and by_weight.value() > 0 and by_count > 0
  claim result.is_ratio(
    numerator.value(),
    weight.value() * by_weight.value() * by_count * ten_to(places),
  )

  if weight.to_int() is some(first_factor)
      and by_weight.to_int() is some(second_factor)
      and 10.checked_pow(places)?.checked_mul(by_count) is some(third_factor) {
    factors = [first_factor, second_factor, third_factor]
    proof powers_agree(places)
    return over_product(numerator, factors)
  }

  scaled(numerator, weight.mul(by_weight).mul_int(by_count), -places)
}

// Whether a fraction is the weighted sum of products about the means, over the divisor. proved.stet
// shows that `centered_units` is W times that sum.
pub spec fn Sums.is_covariance(self, found: Fraction, a: Int, b: Int, divisor: Divisor) -> Bool {
  (top, bottom) = @divisor_units(divisor)
  found.is_ratio(
    centered_units(@products, a, b) * bottom,
    @units_of(0, 0) * top * @scale(a) * @scale(b),
  )
}

// proved.stet shows that this is the covariance over the product of the standard deviations.
pub spec fn Sums.is_correlation(self, found: Root, a: Int, b: Int) -> Bool {
  spreads = @centered_of(a, a) * @centered_of(b, b)
  found.signed_square.is_ratio(signed_square_of(@centered_of(a, b)), spreads)
}

pub spec fn Sums.centered_of(self, a: Int, b: Int) -> Int { centered_units(@products, a, b) }

spec fn Sums.varies(self, column: Int) -> Bool { @centered_of(column, column) != 0 }

// The divisor's numerator and denominator, in units of weight.
pub spec fn Sums.divisor_units(self, divisor: Divisor) -> (Int, Int) {
  weight = @units_of(0, 0)
  match divisor {
    :population => (weight, 1)
    :frequency => (weight - ten_to(@layout.weight_places), 1)
    :sample => (weight * (@rows - 1), @rows)
  }
}

spec fn Sums.has_covariance(self, a: Int, b: Int, divisor: Divisor) -> Bool {
  a > 0 and b > 0 and @are_possible(a, b) and @divisor_units(divisor).0 > 0
}

// Real rows have no negative spread, and no correlation beyond 1 either way. It takes two of them
// to have any spread, and three to be off a line.
spec fn Sums.are_possible(self, a: Int, b: Int) -> Bool {
  (first, second) = (centered_units(@products, a, a), centered_units(@products, b, b))
  slack = first * second - centered_units(@products, a, b) * centered_units(@products, a, b)
  @has_rows()
    and first >= 0
    and second >= 0
    and slack >= 0
    and (@rows >= 2 or (first == 0 and second == 0))
    and (@rows >= 3 or slack == 0)
}

spec fn centered_units(products: [Integer], a: Int, b: Int) -> Int {
  units_in(products, Pair.of_columns(0, 0)) * units_in(products, Pair.of_columns(a, b))
    - units_in(products, Pair.of_columns(0, a)) * units_in(products, Pair.of_columns(0, b))
}

// This is W times the sum of products about the means, which is the first step of the elimination.
// Being exact, it loses nothing however nearly its two terms cancel.
fn centered(products: [Integer], a: Size, b: Size) -> Integer {
  claim result.value() == centered_units(products, a, b)

  whole = products[0].mul(products[pair_index(a, b)])
  whole.sub(products[pair_index(0, a)].mul(products[pair_index(0, b)]))
}

// Fails just when `eliminated([0, a, b])` would. `joint` is the two columns' centered sum.
fn Sums.check_pair(self, a: Size, b: Size, joint: Integer) fails Problem {
  proved require joint.value() == centered_units(@products, a, b)
  claim succeeds == @are_possible(a, b)

  @check_weight()
  (first, second) = (@spreads[a], @spreads[b])
  if first.sign() < 0 or second.sign() < 0 { fail Problem.impossible_totals }

  // What matters is the sign of first * second - joint^2. The numbers' lengths usually show that
  // it's positive, which saves multiplying them.
  length = first.magnitude.bit_length() + second.magnitude.bit_length()
  is_surely_positive =
    not first.is_zero() and not second.is_zero() and length - 2 >= 2 * joint.magnitude.bit_length()
  proof if is_surely_positive {
    lengths_settle(
      first.value(),
      second.value(),
      joint.value(),
      first.magnitude.bit_length(),
      second.magnitude.bit_length(),
      joint.magnitude.bit_length(),
    )
  }

  sign = if is_surely_positive { 1 } else { first.mul(second).compare(joint.mul(joint)) }

  // It takes three rows to be off a line, two to have any spread, and otherwise one. This is also
  // how many columns the elimination would keep.
  least_rows = if sign > 0 { 3 } else if first.is_zero() and second.is_zero() { 1 } else { 2 }
  if sign < 0 or least_rows > @rows { fail Problem.impossible_totals }
}

proof fn lengths_settle(
  first: Int,
  second: Int,
  joint: Int,
  first_bits: Int,
  second_bits: Int,
  joint_bits: Int,
) {
  require first_bits > 0,
    second_bits > 0,
    joint_bits >= 0,
    first_bits + second_bits - 2 >= 2 * joint_bits
  require big.power(2, first_bits - 1) <= first, big.power(2, second_bits - 1) <= second
  require joint.abs() < big.power(2, joint_bits)
  claim first * second > joint * joint

  big.exponents_add(2, first_bits - 1, second_bits - 1)
  big.exponents_add(2, joint_bits, joint_bits)
  big.power_of_two_is_monotonic(2 * joint_bits, first_bits + second_bits - 2)
}

proof fn ratio_is_within_one(found: Fraction, top: Int, bottom: Int) {
  require found.is_ratio(top, bottom), top.abs() <= bottom
  claim found.numerator.value().abs() <= found.denominator.value()
}

proof fn powers_agree(exponent: Int) {
  require exponent >= 0
  claim Int(10).power(exponent) == ten_to(exponent)

  if exponent > 0 { powers_agree(exponent - 1) }
}
