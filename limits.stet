// The range that each variable's values, and the weights, have stayed in. A row is tested against
// these as it's copied, and they say what kind each column is. They only ever grow, so the kinds
// soon stop changing.

import ./plan { Kind }
import ./tiles { small_bits, value_bits, weight_bits }
import ./vector { is_power_of_two, lanes }

// The cells in a vector.
pub const chunk = 16

// A value is in range if value + offset has none of the forbidden bits. A flag's offset is 0, and
// any other column is from -offset up to its offset, which is a power of two.
pub type Limits {
  offsets: List<Int>,
  forbidden: List<Int>,
  // Every weight is less than this either way. It's a power of two.
  pub readonly weight: Size = 1,
  has_grown: Bool = true,
}
  claim is_power_of_two(@weight) and @weight <= 1 << weight_bits

pub fn Limits.new(width: Size) -> Limits {
  Limits { offsets: List.filled(width, 0), forbidden: List.filled(width, ~1) }
}

pub inline fn is_narrow(value: Int) -> Bool { -(1 << value_bits) <= value < 1 << value_bits }

// Returns a mask of the values that are out of range, among the 64 from `start`.
pub inline fn Limits.strays(self, values: [Int], start: Size) -> u64 {
  count = min(64, values.size - start)
  (offsets, forbidden) = (@offsets[start..start + count], @forbidden[start..start + count])
  var mask: u64 = 0
  for bit, value in values[start..start + count] {
    mask |= if excess(value, offsets[bit], forbidden[bit]) != 0 { u64(1) << bit } else { 0 }
  }

  mask
}

// Copies the low half of each value, and returns whether they're all in range.
pub inline fn Limits.copy_row(self, values: [Int], edit cells: [i32]) -> Bool {
  require cells.size == values.size

  offsets = @offsets[..values.size]
  forbidden = @forbidden[..values.size]
  if values.size >= chunk { return copy_chunks(values, offsets, forbidden, edit cells) }
  var found = 0
  for index, value in values {
    found |= excess(value, offsets[index], forbidden[index])
    cells[index] = i32.wrap(value)
  }

  found == 0
}

simd fn copy_chunks(values: [Int], offsets: [Int], forbidden: [Int], edit cells: [i32]) -> Bool {
  require values.size >= chunk, cells.size == values.size
  require offsets.size == values.size, forbidden.size == values.size

  // The last chunk overlaps the one before it.
  var found = [0; lanes], at = 0
  last = values.size - chunk
  loop {
    var halves = [i32(0); chunk]
    for lane in 0..chunk { halves[lane] = i32.wrap(values[at + lane]) }
    for half in 0..2 {
      start = at + half * lanes
      for lane in 0..lanes {
        found[lane] |= excess(values[start + lane], offsets[start + lane], forbidden[start + lane])
      }
    }

    for lane in 0..chunk { cells[at + lane] = halves[lane] }
    if at == last { break }
    at = min(at + chunk, last)
  }

  var strays: u8 = 0
  for lane in 0..lanes {
    strays |= if found[lane] != 0 { u8(1) << lane } else { 0 }
  }

  strays == 0
}

// Makes room for a narrow value. A column that isn't small gets all the room there is at once.
pub fn Limits.allow(edit self, index: Size, value: Int) {
  require is_narrow(value)

  bits = max(1, max(value, ~value).bit_width())
  @widen(index, 1 << if bits <= @small_bits() { bits } else { value_bits })
}

pub fn Limits.allow_weight(edit self, weight: Int) {
  proved require weight.abs() < 1 << weight_bits

  if weight.abs() < @weight { return }
  @weight = 1 << weight.abs().bit_width()
  @has_grown = true
}

pub fn Limits.allow_all(edit self, other: Limits) {
  @allow_weight(other.weight - 1)
  for index, offset in other.offsets { @widen(index, offset) }
}

// Makes every flag a small column.
pub fn Limits.end_flags(edit self) {
  for index in 0..@offsets.size { @widen(index, 2) }
}

// Returns the constant's kind and then each variable's, unless nothing has grown since last time.
pub fn Limits.new_kinds(edit self) -> List<Kind>? {
  if not replace(edit @has_grown, false) { return none }
  small = 1 << @small_bits()
  var kinds: List<Kind> = [:small]
  for offset in @offsets {
    kinds.push(if offset == 0 { :flag } else if offset <= small { :small } else { :large })
  }

  kinds
}

fn Limits.small_bits(self) -> Int { small_bits(@weight.trailing_zeros()) }

fn Limits.widen(edit self, index: Size, offset: Int) {
  if offset <= @offsets[index] { return }
  @offsets[index] = offset
  @forbidden[index] = -2 * offset
  @has_grown = true
}

// A sum that wraps is negative, so it has forbidden bits, as it should.
inline fn excess(value: Int, offset: Int, forbidden: Int) -> Int { (value +% offset) & forbidden }
