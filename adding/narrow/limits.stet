// The range that each variable's values, and the weights, have stayed in. A row is tested against
// these as it's copied, and they say what kind each column is. They only ever grow, so the kinds
// soon stop changing.

import ../../common/vector { is_power_of_two, lanes, vector_cells }
import ./plan { Kind, suits }
import ./tiles { small_bits, value_bits, weight_bits }

// A value is in range if value + offset has none of the forbidden bits. A flag's offset is 0, and
// any other column is from -offset up to its offset, which is a power of two.
pub type Limits {
  offsets: List<Int>,
  forbidden: List<Int>,
  // Every weight is less than this either way. It's a power of two.
  pub readonly weight: Size = 1,
  pub readonly has_grown: Bool = true,
}
  claim is_power_of_two(@weight) and @weight <= 1 << weight_bits
  claim @forbidden.size == @offsets.size
    and every index, offset in @offsets { is_range(offset, @forbidden[index]) }
  claim every method except [new_kinds] { @grew_from(old self) }

spec fn is_offset(offset: Int) -> Bool {
  offset == 0 or (is_power_of_two(offset) and 2 <= offset <= 1 << value_bits)
}

spec fn is_range(offset: Int, forbidden: Int) -> Bool {
  is_offset(offset) and forbidden == -2 * max(offset, 1)
}

spec fn is_within(value: Int, offset: Int) -> Bool {
  if offset == 0 { value == 0 or value == 1 } else { -offset <= value < offset }
}

pub fn Limits.width(self) -> Size { @offsets.size }

pub spec fn Limits.allows(self, index: Int, value: Int) -> Bool {
  @offsets.get(index) is some(offset) and is_within(value, offset)
}

pub spec fn Limits.allows_row(self, values: [Int], weight: Int) -> Bool {
  values.size == @width()
    and weight.abs() < @weight
    and every index, value in values { @allows(index, value) }
}

pub spec fn Limits.covers(self, other: Limits) -> Bool {
  @width() == other.width()
    and @weight >= other.weight
    and every index, offset in other.offsets { @offsets[index] >= offset }
}

// No limit has shrunk, and if one has grown, that's been noted.
pub spec fn Limits.grew_from(self, earlier: Limits) -> Bool {
  @covers(earlier) and (@has_grown or (not earlier.has_grown and earlier.covers(self)))
}

// These are the columns' kinds, unless `new_kinds` has others to give.
pub spec fn Limits.agree_with(self, kinds: [Kind]) -> Bool { @has_grown or @have_kinds(kinds) }

pub spec fn Limits.have_kinds(self, kinds: [Kind]) -> Bool {
  kinds.size == @width() + 1
    and kinds[0] is :small
    and every index, offset in @offsets { kinds[index + 1] == kind_for(offset, 1 << @small_bits()) }
}

// A row that's within the limits suits the kinds that they give.
pub proof fn allowed_row_suits(limits: Limits, kinds: [Kind], values: [Int], weight: Int) {
  require limits.have_kinds(kinds), limits.allows_row(values, weight)
  claim suits(values, weight, kinds)

  // These two keep the proof quick, and so make it pass wherever the package is proved again.
  power_is_shift(limits.weight)
  width_is_within(weight.abs(), limits.weight.trailing_zeros())
}

proof fn power_is_shift(power: Size) {
  require is_power_of_two(power), power <= 1 << weight_bits
  claim power.trailing_zeros() <= weight_bits and power == 1 << power.trailing_zeros()
}

proof fn width_is_within(number: Size, bits: Size) {
  require bits <= weight_bits, number < 1 << bits
  claim number.bit_width() <= bits
}

pub fn Limits.new(width: Size) -> Limits {
  claim result.width() == width and result.has_grown

  Limits { offsets: List.filled(width, 0), forbidden: List.filled(width, ~1) }
}

pub inline fn is_narrow(value: Int) -> Bool { -(1 << value_bits) <= value < 1 << value_bits }

// Returns a mask of the values that are out of range, among the 64 from `start`.
pub inline fn Limits.strays(self, values: [Int], start: Size) -> u64 {
  claim every bit in 0..64 {
    has_bit(result, bit)
      == (start + bit < values.size and not @allows(start + bit, values[start + bit]))
  }

  count = min(64, values.size - start)
  (offsets, forbidden) = (@offsets[start..start + count], @forbidden[start..start + count])
  var mask: u64 = 0
  for bit, value in values[start..start + count] {
    invariant every at in 0..64 {
      has_bit(mask, at) == (at < bit and not @allows(start + at, values[start + at]))
    }

    mask |= if excess(value, offsets[bit], forbidden[bit]) != 0 { u64(1) << bit } else { 0 }
  }

  mask
}

// Copies the low half of each value, and returns whether they're all in range.
pub inline fn Limits.copy_row(self, values: [Int], edit cells: [i32]) -> Bool {
  require cells.size == values.size
  claim every index, value in values { cells[index] == i32.wrap(value) }
  claim if result {
    every index, value in values { @allows(index, value) }
  }

  offsets = @offsets[..values.size]
  forbidden = @forbidden[..values.size]
  if values.size >= vector_cells { return copy_vectors(values, offsets, forbidden, edit cells) }
  var found = 0
  for index, value in values {
    invariant every at in 0..index { cells[at] == i32.wrap(values[at]) }
    invariant if found == 0 {
      every at in 0..index { @allows(at, values[at]) }
    }

    found |= excess(value, offsets[index], forbidden[index])
    cells[index] = i32.wrap(value)
  }

  found == 0
}

simd fn copy_vectors(values: [Int], offsets: [Int], forbidden: [Int], edit cells: [i32]) -> Bool {
  require values.size >= vector_cells, cells.size == values.size
  require offsets.size == values.size, forbidden.size == values.size
  claim every index, value in values { cells[index] == i32.wrap(value) }
  claim if result {
    every index, value in values { excess(value, offsets[index], forbidden[index]) == 0 }
  }

  // The last vector overlaps the one before it.
  var found = [0; lanes], at = 0
  last = values.size - vector_cells
  loop {
    var halves = [i32(0); vector_cells]
    for lane in 0..vector_cells { halves[lane] = i32.wrap(values[at + lane]) }
    for half in 0..2 {
      invariant if every lane in 0..lanes { found[lane] == 0 } {
        every index in 0..at + half * lanes {
          excess(values[index], offsets[index], forbidden[index]) == 0
        }
      }

      start = at + half * lanes
      for lane in 0..lanes {
        invariant if every each in 0..lanes { found[each] == 0 } {
          every index in 0..start + lane {
            excess(values[index], offsets[index], forbidden[index]) == 0
          }
        }

        found[lane] |= excess(values[start + lane], offsets[start + lane], forbidden[start + lane])
      }
    }

    for lane in 0..vector_cells { cells[at + lane] = halves[lane] }
    if at == last { break }
    at = min(at + vector_cells, last)
  }

  var strays: u8 = 0
  for lane in 0..lanes {
    invariant if strays == 0 {
      every each in 0..lane { found[each] == 0 }
    }

    strays |= if found[lane] != 0 { u8(1) << lane } else { 0 }
  }

  strays == 0
}

// Makes room for a narrow value. A column that isn't small gets all the room there is at once.
pub fn Limits.allow(edit self, index: Size, value: Int) {
  require is_narrow(value)
  claim @allows(index, value)

  bits = max(1, max(value, ~value).bit_width())
  @raise(index, 1 << if bits <= @small_bits() { bits } else { value_bits })
}

internal fn Limits.allow_weight(edit self, weight: Int) {
  proved require weight.abs() < 1 << weight_bits
  claim weight.abs() < @weight

  if weight.abs() < @weight { return }
  @weight = 1 << weight.abs().bit_width()
  @has_grown = true
}

pub fn Limits.allow_all(edit self, other: Limits) {
  require other.offsets.size == @offsets.size
  claim @covers(other)

  @allow_weight(other.weight - 1)
  for index, offset in other.offsets { @raise(index, offset) }
}

// Makes every flag a small column.
pub fn Limits.end_flags(edit self) {
  for index in 0..@offsets.size { @raise(index, 2) }
}

// Returns the constant's kind and then each variable's, unless nothing has grown since last time.
pub fn Limits.new_kinds(edit self) -> List<Kind>? {
  claim self == Limits { ..old self, has_grown: false }
  claim if result is some(kinds) { @have_kinds(kinds) } else { not old @has_grown }

  if not replace(edit @has_grown, false) { return none }
  small = 1 << @small_bits()
  var kinds: List<Kind> = [:small]
  for offset in @offsets { kinds.push(kind_for(offset, small)) }
  kinds
}

fn kind_for(offset: Int, small: Int) -> Kind {
  if offset == 0 { :flag } else if offset <= small { :small } else { :large }
}

fn Limits.small_bits(self) -> Int { small_bits(@weight.trailing_zeros()) }

fn Limits.raise(edit self, index: Size, offset: Int) {
  proved require is_offset(offset)
  claim @offsets[index] >= offset

  if offset <= @offsets[index] { return }
  @offsets[index] = offset
  @forbidden[index] = -2 * offset
  @has_grown = true
}

// A sum that wraps is negative, so it has forbidden bits, as it should.
inline fn excess(value: Int, offset: Int, forbidden: Int) -> Int {
  claim if is_range(offset, forbidden) { (result == 0) == is_within(value, offset) }

  (value +% offset) & forbidden
}
