// Splits columns of numbers into digits that vector instructions can multiply.
//
// A column gets only as many digits as its largest value needs, so small values cost less. Every
// digit is from -base to base, and only a number's top digit can be negative.

import ./wide { base, digit_bits }

// Rows are multiplied this many at a time. With more, an Int couldn't hold a sum of their products.
pub const block_rows = 256

// One number, or one digit of a number, for each row of a block.
pub type Plane = [Int; block_rows]

// Says that a plane holds a column's multiples of base^place.
pub data Label { column: Size, place: Size }

// The digits of some columns, in the order that they were pushed. There may be more planes than
// labels, since the planes are kept for the next block.
pub type Digits { pub readonly planes: List<Plane> = [], pub readonly labels: List<Label> = [] }

// Where one column's planes are, and a limit on its values, which are from -2^bits to 2^bits.
pub data Span { first: Size, count: Size, bits: Size }

pub fn Digits.new() -> Digits { Digits {} }

pub fn Digits.clear(edit self) { @labels.clear() }

// Adds the digits of a column's values.
pub simd fn Digits.push(edit self, column: Size, values: [Int]) -> Span {
  require values.size == block_rows

  var magnitudes = 0
  for row in 0..block_rows { magnitudes |= values[row] ^ (values[row] >> 63) }
  span = @allocate(column, magnitudes.bit_width())

  for place in 0..span.count {
    edit plane = @planes[span.first + place]
    shift = place * digit_bits
    mask = digit_mask(place, span)
    for row in 0..block_rows { plane[row] = (values[row] >> shift) & mask }
  }

  span
}

// Adds the digits of the products of two of `factors`' columns, by long multiplication.
pub simd fn Digits.push_product(edit self, column: Size, factors: Digits, left: Span, right: Span) {
  span = @allocate(column, left.bits + right.bits)

  // A sum is at most three products of digits and a carry, so it doesn't wrap.
  var sums = [0; block_rows]
  for place in 0..span.count {
    for left_place in max(0, place + 1 - right.count)..min(left.count, place + 1) {
      a = factors.planes[left.first + left_place][..]
      b = factors.planes[right.first + place - left_place][..]
      for row in 0..block_rows { sums[row] = sums[row] +% digit_product(a[row], b[row]) }
    }

    edit plane = @planes[span.first + place]
    mask = digit_mask(place, span)
    for row in 0..block_rows {
      plane[row] = sums[row] & mask
      sums[row] >>= digit_bits
    }
  }
}

// Makes sure that the last planes can be read in a whole group of this size.
pub fn Digits.pad(edit self, group: Size) {
  // Unlike grow_to, this doesn't make a plane of zeros when none is needed.
  while @planes.size < @labels.size + group { @planes.push([0; block_rows]) }
}

// Digits fit in 32 bits, and saying so lets one instruction multiply a whole vector of them.
pub inline fn digit_product(a: Int, b: Int) -> Int { Int(i32.wrap(a)) * Int(i32.wrap(b)) }

fn Digits.allocate(edit self, column: Size, bits: Size) -> Span {
  span = Span { first: @labels.size, count: max(1, bits.ceil_div(digit_bits)), bits }
  for place in 0..span.count { @labels.push(Label { column, place }) }
  @pad(0)
  span
}

// The top digit keeps all that's left of a number, including its sign.
inline fn digit_mask(place: Size, span: Span) -> Int {
  if place == span.count - 1 { -1 } else { base - 1 }
}
