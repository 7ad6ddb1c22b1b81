// Why a root rounds as the quarter that stands in for it does.

part of root

// Whether quarters / 4 is the root of top / bottom and a multiple of a half, or else lies strictly
// between the same two multiples as that root.
spec fn stands_in(quarters: Int, top: Int, bottom: Int) -> Bool {
  if quarters % 2 == 0 {
    versus(top, bottom, quarters / 2) == 0
  } else {
    versus(top, bottom, (quarters - 1) / 2) > 0 and versus(top, bottom, (quarters + 1) / 2) < 0
  }
}

proof fn squares_keep_order(a: Int, b: Int, bottom: Int) {
  require bottom > 0
  claim if a < b { signed_square_of(a) * bottom < signed_square_of(b) * bottom }
}

proof fn quarters_compare_alike(quarters: Int, top: Int, bottom: Int, halves: Int) {
  require bottom > 0, stands_in(quarters, top, bottom)
  claim (versus(top, bottom, halves) > 0) == (quarters > 2 * halves)
  claim (versus(top, bottom, halves) < 0) == (quarters < 2 * halves)

  squares_keep_order(halves, quarters.floor_div(2), bottom)
  squares_keep_order(quarters.ceil_div(2), halves, bottom)
}

proof fn quarters_round_alike(units: Int, quarters: Int, top: Int, bottom: Int, rounding: Round) {
  require bottom > 0, stands_in(quarters, top, bottom)
  claim is_rounded_root(units, top, bottom, rounding)
    == big.is_rounded_quotient(units, quarters, 4, rounding)

  quarters_compare_alike(quarters, top, bottom, 0)
  quarters_compare_alike(quarters, top, bottom, 2 * units - 2)
  quarters_compare_alike(quarters, top, bottom, 2 * units - 1)
  quarters_compare_alike(quarters, top, bottom, 2 * units + 1)
  quarters_compare_alike(quarters, top, bottom, 2 * units + 2)
}

proof fn rounding_stays_within(units: Int, top: Int, bottom: Int, scale: Int, rounding: Round) {
  require bottom > 0, scale > 0, top.abs() <= bottom
  require is_rounded_root(units, top * scale * scale, bottom, rounding)
  claim units.abs() <= scale

  squares_keep_order(2 * scale, 2 * units - 2, bottom)
  squares_keep_order(2 * units + 2, -2 * scale, bottom)
}

// Just one figure is right, and it doesn't depend on how the square is written as a fraction.
pub proof fn equal_roots_round_alike(
  one: Root,
  other: Root,
  figures: (Figure, Figure),
  places: Size,
  rounding: Round,
) {
  spec top = one.signed_square.numerator.value() * ten_to(places) * ten_to(places)
  spec bottom = one.signed_square.denominator.value()
  spec other_top = other.signed_square.numerator.value() * ten_to(places) * ten_to(places)
  spec other_bottom = other.signed_square.denominator.value()
  spec units = figures.0.units.value()
  spec other_units = figures.1.units.value()

  require one.signed_square.is_ratio(other.signed_square.numerator.value(), other_bottom)
  require one.rounds_to(figures.0, places, rounding), other.rounds_to(figures.1, places, rounding)

  claim figures.0 == figures.1

  prove top * other_bottom == other_top * bottom
  prove (top < 0) == (other_top < 0)
  prove every halves in 2 * other_units - 2..=2 * other_units + 2 {
    versus(top, bottom, halves).sign() == versus(other_top, other_bottom, halves).sign()
  } by {
    prove versus(top, bottom, halves) * other_bottom
      == versus(other_top, other_bottom, halves) * bottom
  }

  rounding_is_unique(units, other_units, top, bottom, rounding)
  rounding_is_unique(other_units, units, top, bottom, rounding)
  figures.0.units.equals_by_value(figures.1.units)
}

proof fn rounding_is_unique(units: Int, other: Int, top: Int, bottom: Int, rounding: Round) {
  require bottom > 0,
    is_rounded_root(units, top, bottom, rounding),
    is_rounded_root(other, top, bottom, rounding)
  claim units >= other

  squares_keep_order(2 * units + 2, 2 * other - 2, bottom)
}
