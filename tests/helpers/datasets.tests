// Rows in plain fractions, for comparing the package's statistics with the textbook's.

import random
import ../../exactfit { Divisor, Fraction, Sums, Totals, Variable }
import ./plain { Ratio, Row, dot, ratio, without }
import ./samples { names }

// The same data as the package's sums and as the plain version's columns.
pub data Dataset { sums: Sums, weights: List<Ratio>, ones: List<Ratio>, columns: List<List<Ratio>> }

// Gives the variables and the weights up to three places each, and leaves out rows of weight 0
// from the plain version.
pub fn dataset_of(seed: u64, width: Size, rows: [Row]) -> Dataset {
  var rng = random.new(seed)
  variables = names[..width].map(name => Variable { name, places: rng.below(4) })
  weight_places = rng.below(4)
  var totals = Totals.new(variables, weight_places)
  for row in rows { totals.add(row.values, row.weight) }

  counted = rows.filter(row => row.weight > 0)
  Dataset {
    sums: totals.sums(),
    weights: counted.map(row => ratio(row.weight, weight_places)),
    ones: counted.map(_ => ratio(1)),
    columns: List.filled_by(
      width,
      i => counted.map(row => ratio(row.values[i], variables[i].places)),
    ),
  }
}

// The textbook covariance of two columns: one pass over the rows for their means, and another for
// the products about them. It's none if the divisor isn't positive. There has to be a row.
pub fn Dataset.covariance(self, a: Size, b: Size, divisor: Divisor) -> Ratio? {
  weight = dot(@weights, @ones, @ones)
  by = match divisor {
    :population => weight
    :frequency => weight.sub(ratio(1))
    :sample => weight.mul(ratio(@weights.size - 1)).div(ratio(@weights.size))
  }

  if by.top.sign() <= 0 { return none }
  (first, second) = (without(@weights, @ones, @columns[a]), without(@weights, @ones, @columns[b]))
  dot(@weights, first, second).div(by)
}

pub fn ratio_of(fraction: Fraction) -> Ratio {
  Ratio { top: fraction.numerator, bottom: fraction.denominator }
}
