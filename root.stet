// Exact results that are square roots, and so are seldom fractions.

import big { Integer }
import ./fraction { Figure, Fraction, power_of_ten }

// A square root, which may be the negative one. It's held as its square, with the root's own sign,
// so -1/4 stands for -1/2.
pub data Root { signed_square: Fraction }

// Rounds to a number of decimal places. By default, a tie goes to the even digit.
pub fn Root.round(self, places: Size, rounding: Round = :half_even) -> Figure {
  scale = power_of_ten(places)
  top = @signed_square.numerator.mul(scale.mul(scale))
  units = quarters_in_root(top, @signed_square.denominator)
      .div_rounded(Integer.from_int(4), rounding)
    else panic("four isn't zero")
  Figure { units, places }
}

// Stands in for the root of top / bottom, with the sign of top. A rounding rule only asks how a
// number compares with whole numbers and halves. So this is exact if the root is one of those, and
// otherwise it's the quarter that lies between the same two.
fn quarters_in_root(top: Integer, bottom: Integer) -> Integer {
  division = top.abs().mul_int(4).div_rem_truncated(bottom) else panic("a denominator isn't zero")
  halves = whole_root(division.quotient)
  is_exact = division.remainder.is_zero() and halves.mul(halves).compare(division.quotient) == 0
  quarters = halves.mul_int(2).add_int(Int(not is_exact))
  if top.negative { quarters.neg() } else { quarters }
}

// Returns the square root, rounded down. The library's isn't proved, so it's checked here.
fn whole_root(square: Integer) -> Integer {
  root = square.magnitude.sqrt().to_integer()
  next = root.add_int(1)
  if root.mul(root).compare(square) > 0 or next.mul(next).compare(square) <= 0 {
    panic("a number lies between the squares of its root and the next")
  }

  root
}
