// Splits columns of numbers into digits that vector instructions can multiply.
//
// A column gets only as many digits as its largest value needs, so small values cost less. Every
// digit is from -base to base, and only a number's top digit can be negative.

part proofs/digits

import ../../common/model { product_is_within }
import ../wide { base, digit_bits, place_value }

// A block's rows are multiplied together. With more than this, an Int couldn't hold a sum of their
// products.
pub const block_rows = 256

// One number, or one digit of a number, for each row of a block.
pub type Plane = [Int; block_rows]

// Says that a plane holds a column's multiples of base^place.
pub data Label { column: Size, place: Size }

// The digits of some columns, in the order that they were pushed. There may be more planes than
// labels, since the planes are kept for the next block.
pub type Digits { pub readonly planes: List<Plane> = [], pub readonly labels: List<Label> = [] }
  claim every plane in @planes { are_digits(plane) }
  claim every j in 0..@labels.size {
    every i in 0..j { @labels[i].column <= @labels[j].column }
  }

pub spec fn are_digits(plane: [Int]) -> Bool {
  every digit in plane { -base <= digit <= base }
}

pub spec data Position { column: Int, row: Int } where 0 <= row < block_rows

// The number that a column's digits stand for in one row.
pub spec fn Digits.value(self, at: Position) -> Int { @value_in(at.column, at.row, @labels.size) }

// The part of that which is in the first `count` planes.
pub spec fn Digits.value_in(self, column: Int, row: Int, count: Int) -> Int {
  if count <= 0 { return 0 }
  @value_in(column, row, count - 1) + @worth(count - 1, column) * @digit(count - 1, row)
}

// What a unit in one plane adds to a column's number.
pub spec fn Digits.worth(self, index: Int, column: Int) -> Int {
  if @labels.get(index) is some(label) and label.column == column {
    place_value(label.place)
  } else {
    0
  }
}

pub spec fn Digits.digit(self, index: Int, row: Int) -> Int {
  if 0 <= index < @planes.size and 0 <= row < block_rows { @planes[index][row] } else { 0 }
}

// Where one column's planes are, and a limit on its values, which are from -2^bits to 2^bits.
pub data Span { first: Size, count: Size, bits: Size }

pub fn Digits.new() -> Digits { Digits {} }

pub fn Digits.clear(edit self) {
  claim @labels.is_empty()

  @labels.clear()
}

// Adds the digits of a column's values.
internal simd fn Digits.push(edit self, column: Size, values: [Int]) -> Span {
  require values.size == block_rows
  proved require @ends_by(column)
  claim @extends(old self, column, result) and @has_factor(result)
  claim every row in 0..block_rows { @spelled(result, row) == values[row] }

  span = @allocate(column, bits_needed(values))
  for place in 0..span.count {
    invariant every done in 0..place {
      every row in 0..block_rows {
        @digit(span.first + done, row) == digit_of(values[row], done, span)
      }
    }

    cut_digits(edit @planes[span.first + place], values, place, span)
  }

  prove every row in 0..block_rows { @spelled(span, row) == values[row] }
  span
}

// Adds the digits of the products of two of `factors`' columns, by long multiplication.
internal simd fn Digits.push_product(
  edit self,
  column: Size,
  factors: Digits,
  left: Span,
  right: Span,
) {
  spec added = span_for(old @labels.size, left.bits + right.bits)

  proved require @ends_by(column) and factors.has_factor(left) and factors.has_factor(right)
  claim @extends(old self, column, added)
  claim every row in 0..block_rows {
    @spelled(added, row) == factors.spelled(left, row) * factors.spelled(right, row)
  }

  span = @allocate(column, left.bits + right.bits)
  var sums = [0; block_rows]
  for place in 0..span.count {
    invariant @extends(old self, column, span)
    invariant every row in 0..block_rows {
      if place < span.count {
        -4 * base <= sums[row] <= 4 * base
          and 0 <= @spelled_to(span, place, row) < place_value(place)
          and @spelled_to(span, place, row) + sums[row] * place_value(place)
            == factors.product_to(left, right, place, row)
      } else {
        @spelled(span, row) == factors.spelled(left, row) * factors.spelled(right, row)
      }
    }

    spec before = self
    factors.add_products(left, right, place, edit sums)

    // The top digit isn't masked, so it's only in range because the whole product is.
    prove if place == span.count - 1 { are_digits(sums) } by {
      prove every row in 0..block_rows { -base <= sums[row] <= base } by {
        product_is_complete(factors, left, right, span.count, row)
        product_fits(factors, left, right, span.count, row)
        top_digit_fits(@spelled_to(span, place, row), sums[row], place)
      }
    }

    move_digits(edit sums, edit @planes[span.first + place], place, span)
    prove every row in 0..block_rows {
      @spelled_to(span, place + 1, row)
        == before.spelled_to(span, place, row)
          + @digit(span.first + place, row) * place_value(place)
    }

    prove every row in 0..block_rows {
      factors.product_to(left, right, span.count, row)
        == factors.spelled(left, row) * factors.spelled(right, row)
    }
  }
}

// Makes sure that the last planes can be read in a whole group of this size.
pub fn Digits.pad(edit self, group: Size) {
  claim @labels == old @labels and @has_digits_of(old self)
  claim every at: Position { @value(at) == (old self).value(at) }

  // Unlike grow_to, this doesn't make a plane of zeros when none is needed.
  while @planes.size < @labels.size + group { @planes.push([0; block_rows]) }
}

// Digits fit in 32 bits, and saying so lets one instruction multiply a whole vector of them.
pub inline fn digit_product(a: Int, b: Int) -> Int {
  claim if a.abs() <= base and b.abs() <= base { result == a * b and result.abs() <= base * base }

  Int(i32.wrap(a)) * Int(i32.wrap(b))
}

fn Digits.allocate(edit self, column: Size, bits: Size) -> Span {
  proved require @ends_by(column) and bits <= 126
  claim result == span_for(old @labels.size, bits) and @extends(old self, column, result)

  span = Span { first: @labels.size, count: max(1, bits.ceil_div(digit_bits)), bits }
  for place in 0..span.count { @labels.push(Label { column, place }) }
  @pad(0)
  span
}

// Returns a number of bits that holds every value, apart from its sign.
inline fn bits_needed(values: [Int]) -> Size {
  require values.size == block_rows
  claim result < 64 and every value in values { -(1 << result) <= value < 1 << result }

  var magnitudes = 0
  for row in 0..block_rows {
    invariant magnitudes >= 0
      and every value in values[..row] { -magnitudes - 1 <= value <= magnitudes }

    magnitudes |= values[row] ^ (values[row] >> 63)
  }

  magnitudes.bit_width()
}

// Fills a plane with one digit of each value.
inline fn cut_digits(edit plane: Plane, values: [Int], place: Size, span: Span) {
  require values.size == block_rows
  proved require place < span.count <= 3
  claim every row in 0..block_rows { plane[row] == digit_of(values[row], place, span) }

  shift = place * digit_bits
  mask = digit_mask(place, span)
  for row in 0..block_rows { plane[row] = (values[row] >> shift) & mask }
}

// Adds the products of every two digits whose places add up to this one. None of the sums wraps.
inline fn Digits.add_products(self, left: Span, right: Span, place: Size, edit sums: Plane) {
  proved require left.count <= 3 and every sum in sums { -4 * base <= sum <= 4 * base }
  claim every row in 0..block_rows {
    sums[row] == (old sums)[row] + @diagonal(left, right, place, 3, row)
      and sums[row].abs() <= 3 * base * base + 4 * base
  }

  for left_place in max(0, place + 1 - right.count)..min(left.count, place + 1) {
    invariant every row in 0..block_rows {
      sums[row] == (old sums)[row] + @diagonal(left, right, place, left_place, row)
        and sums[row].abs() <= min(left_place, 3) * base * base + 4 * base
    }

    a = @planes[left.first + left_place][..]
    b = @planes[right.first + place - left_place][..]
    for row in 0..block_rows { sums[row] = sums[row] +% digit_product(a[row], b[row]) }
  }
}

// Moves each sum's lowest digit to the plane, and leaves its carry.
inline fn move_digits(edit sums: Plane, edit plane: Plane, place: Size, span: Span) {
  claim every row in 0..block_rows {
    if place == span.count - 1 {
      plane[row] == (old sums)[row]
    } else {
      0 <= plane[row] < base and plane[row] + base * sums[row] == (old sums)[row]
    }
  }

  mask = digit_mask(place, span)
  for row in 0..block_rows {
    plane[row] = sums[row] & mask
    sums[row] >>= digit_bits
  }
}

// The top digit keeps all that's left of a number, including its sign.
inline fn digit_mask(place: Size, span: Span) -> Int {
  if place == span.count - 1 { -1 } else { base - 1 }
}
