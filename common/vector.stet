// Whole numbers held in floats, eight at a time. A float holds every whole number up to 2^53, times
// any power of two, so sums and products that stay within that are exact.

pub const lanes = 8
pub type Vector = [F64; lanes]

// A *cell* holds a value in 32 bits, so a vector has room for this many. `masks.bitmask_x16` tests
// a whole vector of them.
pub const vector_cells = 2 * lanes

// Adding this to a number within 2^51, and then taking it away, rounds it to a whole one. The same
// trick with this times 2^k rounds to a multiple of 2^k.
pub const rounder = 1.5 * F64(1 << 52)

pub spec fn is_power_of_two(number: Int) -> Bool {
  0 < number < 1 << 62 and number & (number - 1) == 0
}

// Whether a float holds this number, as a multiple of this unit.
pub spec fn is_held(number: Int, unit: Int) -> Bool {
  is_power_of_two(unit) and number % unit == 0 and number.abs() <= unit * (1 << 53)
}

// Whether `rounder` times the unit rounds this number to a multiple of it.
pub spec fn can_round(number: Int, unit: Int) -> Bool {
  is_power_of_two(unit) and number.abs() <= unit * (1 << 51)
}

pub spec fn is_nearest(rounded: Int, number: Int, unit: Int) -> Bool {
  unit > 0 and rounded % unit == 0 and 2 * (number - rounded).abs() <= unit
}

pub inline fn whole(number: F64) -> Int { number.to_int() else panic("the number fits in an Int") }
