// Exact results that are square roots, and so are seldom fractions.

import big { Integer }
import ./fraction { Figure, Fraction, power_of_ten, ten_to }

part proofs/root

// A square root, which may be the negative one. It's held as its square, with the root's own sign,
// so -1/4 stands for -1/2.
pub data Root { signed_square: Fraction }

pub spec fn Root.is_negative(self) -> Bool { @signed_square.numerator.value() < 0 }

pub spec fn Root.is_within_one(self) -> Bool {
  @signed_square.numerator.value().abs() <= @signed_square.denominator.value()
}

// Unlike a plain square, this keeps numbers in order. So a root can be compared by way of it.
pub spec fn signed_square_of(number: Int) -> Int { number * number.abs() }

// This is positive, zero or negative, as the root of top / bottom is above, at or below halves / 2.
pub spec fn versus(top: Int, bottom: Int, halves: Int) -> Int {
  4 * top - signed_square_of(halves) * bottom
}

// Whether `units` is the root of top / bottom, with the sign of top, rounded as `rounding` says.
pub spec fn is_rounded_root(units: Int, top: Int, bottom: Int, rounding: Round) -> Bool {
  side = versus(top, bottom, 2 * units)
  (low, high) = (versus(top, bottom, 2 * units - 1), versus(top, bottom, 2 * units + 1))
  is_nearest = low >= 0 and high <= 0
  versus(top, bottom, 2 * units - 2) > 0
    and versus(top, bottom, 2 * units + 2) < 0
    and match rounding {
      :up => if top < 0 { side >= 0 } else { side <= 0 }
      :down => if top < 0 { side <= 0 } else { side >= 0 }
      :ceiling => side <= 0
      :floor => side >= 0
      :half_up => is_nearest and if top < 0 { low != 0 } else { high != 0 }
      :half_down => is_nearest and if top < 0 { high != 0 } else { low != 0 }
      :half_even => is_nearest and (units % 2 == 0 or (low != 0 and high != 0))
    }
}

pub spec fn Root.rounds_to(self, figure: Figure, places: Int, rounding: Round) -> Bool {
  top = @signed_square.numerator.value() * ten_to(places) * ten_to(places)
  figure.places == places
    and is_rounded_root(figure.units.value(), top, @signed_square.denominator.value(), rounding)
}

// Rounds to a number of decimal places. By default, a tie goes to the even digit.
pub fn Root.round(self, places: Size, rounding: Round = :half_even) -> Figure {
  claim @rounds_to(result, places, rounding)

  // No rule takes a root below 0, or beyond 1 either way.
  claim @is_negative() or result.units.value() >= 0
  claim if @is_within_one() { result.units.value().abs() <= ten_to(places) }

  scale = power_of_ten(places)
  top = @signed_square.numerator.mul(scale.mul(scale))
  bottom = @signed_square.denominator
  quarters = quarters_in_root(top, bottom)
  units = quarters.div_rounded(Integer.from_int(4), rounding) else panic("four isn't zero")
  proof quarters_round_alike(units.value(), quarters.value(), top.value(), bottom.value(), rounding)
  proof if @is_within_one() {
    rounding_stays_within(
      units.value(),
      @signed_square.numerator.value(),
      bottom.value(),
      ten_to(places),
      rounding,
    )
  }

  Figure { units, places }
}

// Stands in for the root of top / bottom, with the sign of top. A rounding rule only asks how a
// number compares with whole numbers and halves. So this is exact if the root is one of those, and
// otherwise it's the quarter that lies between the same two.
fn quarters_in_root(top: Integer, bottom: Integer) -> Integer {
  proved require bottom.value() > 0
  claim stands_in(result.value(), top.value(), bottom.value())

  division = top.abs().mul_int(4).div_rem_truncated(bottom) else panic("a denominator isn't zero")
  halves = whole_root(division.quotient)
  is_exact = division.remainder.is_zero() and halves.mul(halves).compare(division.quotient) == 0
  quarters = halves.mul_int(2).add_int(Int(not is_exact))
  if top.negative { quarters.neg() } else { quarters }
}

// Returns the square root, rounded down. The library's isn't proved, so it's checked here.
fn whole_root(square: Integer) -> Integer {
  claim result.value() >= 0
  claim result.value() * result.value()
    <= square.value()
    < (result.value() + 1) * (result.value() + 1)

  root = square.magnitude.sqrt().to_integer()
  next = root.add_int(1)
  if root.mul(root).compare(square) > 0 or next.mul(next).compare(square) <= 0 {
    panic("a number lies between the squares of its root and the next")
  }

  root
}
