// The plain version, which the tests compare the package with. It uses none of the package's code.

import big { Integer }

pub data Row { values: List<Int>, weight: Int }

// Column 0 is the constant 1, and the rest are the row's values.
pub fn Row.at(self, column: Size) -> Int {
  if column == 0 { 1 } else { @values[column - 1] }
}

pub fn sum_of_products(rows: [Row], a: Size, b: Size) -> Integer {
  var sum = Integer.from_int(0)
  for row in rows {
    sum = sum.add(Integer.from_int(row.weight).mul_int(row.at(a)).mul_int(row.at(b)))
  }

  sum
}

// A fraction, for textbook formulas. Its denominator is positive.
pub data Ratio { top: Integer, bottom: Integer }

pub fn Ratio.of(top: Integer, bottom: Integer) -> Ratio {
  common = Integer.from_sign_and_magnitude(bottom.negative, top.magnitude.gcd(bottom.magnitude))
  Ratio {
    top: top.div_rounded(common, :down) else panic("division by zero"),
    bottom: bottom.div_rounded(common, :down) else panic("division by zero"),
  }
}

// The number that a scaled integer stands for.
pub fn ratio(units: Int, places: Size = 0) -> Ratio {
  Ratio.of(Integer.from_int(units), Integer.from_int(10).pow(places))
}

pub fn Ratio.add(self, other: Ratio) -> Ratio {
  Ratio.of(@top.mul(other.bottom).add(other.top.mul(@bottom)), @bottom.mul(other.bottom))
}

pub fn Ratio.sub(self, other: Ratio) -> Ratio { @add(other.mul(ratio(-1))) }

pub fn Ratio.mul(self, other: Ratio) -> Ratio {
  Ratio.of(@top.mul(other.top), @bottom.mul(other.bottom))
}

pub fn Ratio.div(self, other: Ratio) -> Ratio {
  Ratio.of(@top.mul(other.bottom), @bottom.mul(other.top))
}

// The sum of weight * x * y.
pub fn dot(weights: [Ratio], xs: [Ratio], ys: [Ratio]) -> Ratio {
  var sum = ratio(0)
  for row, weight in weights { sum = sum.add(weight.mul(xs[row]).mul(ys[row])) }
  sum
}

// What's left of ys once its best multiple of xs is taken away.
pub fn without(weights: [Ratio], xs: [Ratio], ys: [Ratio]) -> List<Ratio> {
  slope = dot(weights, xs, ys).div(dot(weights, xs, xs))
  List.filled_by(ys.size, row => ys[row].sub(slope.mul(xs[row])))
}
