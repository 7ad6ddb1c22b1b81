// Whole numbers held in floats, eight at a time. A float holds every whole number up to 2^53, times
// any power of two, so sums and products that stay within that are exact.

pub const lanes = 8
pub type Vector = [F64; lanes]

// Adding this to a number within 2^51, and then taking it away, rounds it to a whole one. The same
// trick with this times 2^k rounds to a multiple of 2^k.
pub const rounder = 1.5 * F64(1 << 52)

pub inline fn whole(number: F64) -> Int { number.to_int() else panic("the number fits in an Int") }
