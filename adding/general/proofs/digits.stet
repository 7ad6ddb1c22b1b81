// Why a column's digits add up to its values.

part of digits

pub spec fn Digits.ends_by(self, column: Int) -> Bool {
  every label in @labels { label.column <= column }
}

// The planes that a column gets, if it needs this many bits.
pub spec fn span_for(first: Size, bits: Size) -> Span {
  Span { first, count: max(1, bits.ceil_div(digit_bits)), bits }
}

// It's the earlier digits, followed by a span for one more column.
pub spec fn Digits.extends(self, earlier: Digits, column: Int, span: Span) -> Bool {
  span.first == earlier.labels.size
    and 1 <= span.count <= 5
    and @labels.size == span.first + span.count
    and (every index in 0..span.first { @labels[index] == earlier.labels[index] })
    and (every index in span.first..@labels.size {
      @labels[index].column == column and @labels[index].place == index - span.first
    })
    and @has_digits_of(earlier)
}

pub spec fn Digits.has_digits_of(self, earlier: Digits) -> Bool {
  every index in 0..earlier.labels.size {
    every row in 0..block_rows { @digit(index, row) == earlier.digit(index, row) }
  }
}

// The span has the digits of Ints that are within its limit.
pub spec fn Digits.has_factor(self, span: Span) -> Bool {
  span.bits < 64
    and span == span_for(span.first, span.bits)
    and span.first + span.count <= @labels.size
    and every row in 0..block_rows { -(1 << span.bits) <= @spelled(span, row) <= 1 << span.bits }
}

// The number that a span's digits stand for in one row.
pub spec fn Digits.spelled(self, span: Span, row: Int) -> Int { @spelled_to(span, span.count, row) }

// The part of that which is in its first `count` places.
spec fn Digits.spelled_to(self, span: Span, count: Int, row: Int) -> Int {
  (if count > 0 { @digit_at(span, 0, row) } else { 0 })
    + (if count > 1 { @digit_at(span, 1, row) * base } else { 0 })
    + (if count > 2 { @digit_at(span, 2, row) * base * base } else { 0 })
    + (if count > 3 { @digit_at(span, 3, row) * base * base * base } else { 0 })
    + (if count > 4 { @digit_at(span, 4, row) * base * base * base * base } else { 0 })
}

spec fn Digits.digit_at(self, span: Span, place: Int, row: Int) -> Int {
  if 0 <= place < span.count { @digit(span.first + place, row) } else { 0 }
}

spec fn digit_of(value: Int, place: Int, span: Span) -> Int {
  rest = if place == 0 {
    value
  } else if place == 1 {
    value >> digit_bits
  } else {
    value >> (2 * digit_bits)
  }

  if place == span.count - 1 { rest } else { rest - base * (rest >> digit_bits) }
}

// The products of digits whose places add up to this one, for the left's first `count` places.
spec fn Digits.diagonal(self, left: Span, right: Span, place: Int, count: Int, row: Int) -> Int {
  (if count > 0 { @digit_at(left, 0, row) * @digit_at(right, place, row) } else { 0 })
    + (if count > 1 { @digit_at(left, 1, row) * @digit_at(right, place - 1, row) } else { 0 })
    + (if count > 2 { @digit_at(left, 2, row) * @digit_at(right, place - 2, row) } else { 0 })
}

// The first `count` places of a long multiplication, without their carries made.
spec fn Digits.product_to(self, left: Span, right: Span, count: Int, row: Int) -> Int {
  if count <= 0 { return 0 }
  @product_to(left, right, count - 1, row)
    + @diagonal(left, right, count - 1, 3, row) * place_value(count - 1)
}

proof fn product_is_complete(factors: Digits, left: Span, right: Span, count: Int, row: Int) {
  require 1 <= left.count <= 3, 1 <= right.count <= 3, left.count + right.count - 1 <= count <= 5
  claim factors.product_to(left, right, count, row)
    == factors.spelled(left, row) * factors.spelled(right, row)

  unfold factors.product_to(left, right, count, row) 6
}

proof fn product_fits(factors: Digits, left: Span, right: Span, count: Int, row: Int) {
  require factors.has_factor(left), factors.has_factor(right), 0 <= row < block_rows
  require left.bits + right.bits <= count * digit_bits, count <= 5
  claim (factors.spelled(left, row) * factors.spelled(right, row)).abs() <= place_value(count)

  product_is_within(
    factors.spelled(left, row),
    factors.spelled(right, row),
    1 << left.bits,
    1 << right.bits,
  )
  shift_of_sum(left.bits, right.bits)
  prove 1 << (left.bits + right.bits) <= place_value(count) by { cases count }
}

proof fn top_digit_fits(rest: Int, top: Int, place: Int) {
  require 0 <= place < 5, 0 <= rest < place_value(place)
  require (rest + top * place_value(place)).abs() <= place_value(place + 1)
  claim -base <= top <= base
}

// A new span adds to its own column's numbers, and leaves the others alone.
pub proof fn adds_column(digits: Digits, earlier: Digits, column: Int, span: Span) {
  require digits.extends(earlier, column, span)
  claim every at: Position {
    digits.value(at)
      == earlier.value(at) + if at.column == column { digits.spelled(span, at.row) } else { 0 }
  } by {
    span_adds_value(digits, earlier, column, span, at.column, at.row, span.count)
  }
}

proof fn span_adds_value(
  digits: Digits,
  earlier: Digits,
  column: Int,
  span: Span,
  at: Int,
  row: Int,
  count: Int,
) {
  require digits.extends(earlier, column, span), 0 <= count <= span.count
  claim digits.value_in(at, row, span.first + count)
    == digits.value_in(at, row, span.first)
      + if at == column { digits.spelled_to(span, count, row) } else { 0 }

  if count > 0 {
    span_adds_value(digits, earlier, column, span, at, row, count - 1)
  }
}
