// Means, variances and covariances.

part of sums

// What a weighted sum of squares about the mean is divided by, for n rows of total weight W.
// - `population`: W. The rows are the whole population.
// - `frequency`: W - 1. A weight says how many times its row was observed.
// - `sample`: W * (n - 1) / n. The rows are a sample, and only their relative weights matter.
pub type Divisor = population | frequency | sample

pub fn Sums.mean(self, variable: Str) -> Fraction fails Problem {
  column = @layout.column(variable)
  _ = @eliminated([0, column])
  scaled(@product(0, column), @product(0, 0), -@layout.places(column))
}

pub fn Sums.variance(self, variable: Str, divisor: Divisor) -> Fraction fails Problem {
  @covariance(variable, variable, divisor)
}

pub fn Sums.covariance(self, first: Str, second: Str, divisor: Divisor) -> Fraction fails Problem {
  (a, b) = (@layout.column(first), @layout.column(second))
  _ = @eliminated([0, a, b])

  // This is W times the sum of products about the means. Being exact, it loses nothing however
  // nearly its two terms cancel.
  weight = @product(0, 0)
  centered = weight.mul(@product(a, b)).sub(@product(0, a).mul(@product(0, b)))

  (numerator, denominator) = match divisor {
    :population => (centered, copy weight)
    :frequency => (centered, weight.sub(power_of_ten(@layout.weight_places)))
    :sample => (centered.mul_int(@rows), weight.mul_int(@rows - 1))
  }

  if denominator.sign() <= 0 { fail Problem.too_few_rows }
  scaled(numerator, weight.mul(denominator), -@layout.places(a) - @layout.places(b))
}
