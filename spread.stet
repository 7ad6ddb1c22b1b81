// Means, variances and covariances.

part of sums

// What a weighted sum of squares about the mean is divided by, for n rows of total weight W.
// - `population`: W. The rows are the whole population.
// - `frequency`: W - 1. A weight says how many times its row was observed.
// - `sample`: W * (n - 1) / n. The rows are a sample, and only their relative weights matter.
pub type Divisor = population | frequency | sample

pub fn Sums.mean(self, variable: Str) -> Fraction fails Problem {
  column = @column(variable)
  @check_pair(column, column, @spreads[column])
  scaled(@product(0, column), @product(0, 0), -@layout.places(column))
}

pub fn Sums.variance(self, variable: Str, divisor: Divisor) -> Fraction fails Problem {
  @covariance(variable, variable, divisor)
}

pub fn Sums.covariance(self, first: Str, second: Str, divisor: Divisor) -> Fraction fails Problem {
  (a, b) = (@column(first), @column(second))
  joint = centered(@products, a, b)
  @check_pair(a, b, joint)

  // The covariance is numerator / (weight * by * rows), in the scaled integers.
  weight = @product(0, 0)
  (numerator, by, rows) = match divisor {
    :population => (joint, copy weight, 1)
    :frequency => (joint, weight.sub(power_of_ten(@layout.weight_places)), 1)
    :sample => (joint.mul_int(@rows), copy weight, @rows - 1)
  }

  if by.sign() <= 0 or rows == 0 { fail Problem.too_few_rows }
  places = @layout.places(a) + @layout.places(b)
  if weight.to_int() is some(first_factor)
      and by.to_int() is some(second_factor)
      and 10.checked_pow(places)?.checked_mul(rows) is some(third_factor) {
    return over_product(numerator, [first_factor, second_factor, third_factor])
  }

  scaled(numerator, weight.mul(by).mul_int(rows), -places)
}

// This is W times the sum of products about the means, which is the first step of the elimination.
// Being exact, it loses nothing however nearly its two terms cancel.
fn centered(products: [Integer], a: Size, b: Size) -> Integer {
  whole = products[0].mul(products[pair_index(a, b)])
  whole.sub(products[pair_index(0, a)].mul(products[pair_index(0, b)]))
}

// Fails just when `eliminated([0, a, b])` would. `joint` is the two columns' centered sum.
fn Sums.check_pair(self, a: Size, b: Size, joint: Integer) fails Problem {
  @check_weight()
  (first, second) = (@spreads[a], @spreads[b])
  if first.negative or second.negative { fail Problem.impossible_totals }

  // This is the sign of first * second - joint^2, which their lengths usually settle.
  length = first.magnitude.bit_length() + second.magnitude.bit_length()
  is_plain =
    not first.is_zero() and not second.is_zero() and length - 2 >= 2 * joint.magnitude.bit_length()
  sign = if is_plain { 1 } else { first.mul(second).compare(joint.mul(joint)) }
  rank = if sign > 0 { 3 } else if first.is_zero() and second.is_zero() { 1 } else { 2 }
  if sign < 0 or rank > @rows { fail Problem.impossible_totals }
}
