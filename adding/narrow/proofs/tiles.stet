// Why the tiles' floats have no need to round.
//
// The prover can't follow a float that's exact, so these are about the whole numbers that the
// floats stand for. They use the kernel's own constants, and fail if one is changed to leave too
// little room.

part of tiles

// A strip's sum for one digit is held if a strip full of any one of its products would be.
spec fn is_strip_held(product: Int, unit: Int) -> Bool { is_held(strip_rows * product, unit) }

pub proof fn three_digits_suit_two_large_values(
  left: Int,
  right: Int,
  weight: Int,
  top: Int,
  middle: Int,
) {
  spec rest = left * weight - top

  require is_in_range(left), is_in_range(right), is_light(weight)
  require is_nearest(top, left * weight, top_unit), is_nearest(middle, rest, middle_unit)

  claim can_round(left * weight, top_unit) and is_held(rest, 1) and can_round(rest, middle_unit)
  claim is_strip_held(top * right, top_unit)
  claim is_strip_held(middle * right, middle_unit)
  claim is_strip_held((rest - middle) * right, 1)

  product_is_within(top, right, 1 << (value_bits + weight_bits), 1 << value_bits)
}

pub proof fn two_digits_suit_a_large_and_a_small_value(
  left: Int,
  right: Int,
  weight: Int,
  top: Int,
) {
  require is_in_range(left), is_small(right, weight), is_nearest(top, left * weight, upper_unit)
  claim can_round(left * weight, upper_unit)
  claim is_strip_held(top * right, upper_unit)
  claim is_strip_held((left * weight - top) * right, 1)

  bits = weight.abs().bit_width()
  product_is_within(left, weight, 1 << value_bits, 1 << bits)
  product_is_within(top, right, (1 << value_bits) * (1 << bits) + upper_unit, 1 << small_bits(bits))
  product_is_within(left * weight - top, right, upper_unit / 2, 1 << small_bits(bits))
}

pub proof fn one_digit_suits_two_small_values(left: Int, right: Int, weight: Int) {
  require is_small(left, weight), is_small(right, weight)
  claim is_held(left * weight, 1) and is_strip_held(left * weight * right, 1)

  bits = weight.abs().bit_width()
  product_is_within(
    left * weight,
    right,
    (1 << small_bits(bits)) * (1 << bits),
    1 << small_bits(bits),
  )
}

// One row's part in a running sum: some of its weighted value's digits, times another value.
pub spec data Product { weight: Int, digits: Int, factor: Int }

// Whether some sums can have been given rows of these weights, if their load is safe.
pub spec fn fits(weights: [Int], load: Load) -> Bool {
  load.is_safe()
    and weights.size <= load.strips * strip_rows
    and weights.sum(weight => weight.abs()) <= load.weight
}

// Each of a strip's three digits leaves at most half a unit of `high` in `low`. What's left for
// `high` then keeps it so close to its rounder that its unit never changes.
pub proof fn a_running_sum_has_room(products: [Product], load: Load, low: Int) {
  require fits(products.map(each => each.weight), load)
  require every each in products {
    each.digits.abs() <= each.weight.abs() * (1 << value_bits) + top_unit
      and is_in_range(each.factor)
  }

  require 2 * low.abs() <= 3 * load.strips * high_unit
  claim is_held(low, 1)
  claim can_round(products.sum(each => each.digits * each.factor) - low, high_unit)

  products_are_bounded(products)
}

proof fn products_are_bounded(products: [Product]) {
  require every each in products {
    each.digits.abs() <= each.weight.abs() * (1 << value_bits) + top_unit
      and is_in_range(each.factor)
  }

  claim products.sum(each => each.digits * each.factor).abs()
    <= (products.sum(each => each.weight.abs()) * (1 << value_bits) + products.size * top_unit)
      * (1 << value_bits)

  if products.last() is some(last) {
    products_are_bounded(products[..products.size - 1])
    product_is_within(
      last.digits,
      last.factor,
      last.weight.abs() * (1 << value_bits) + top_unit,
      1 << value_bits,
    )
  }
}
