// Why the dot products of digits add up to each pair's total.

part of block

// Each span has its own column's digits.
spec fn has_columns(digits: Digits, spans: [Span], columns: [Column]) -> Bool {
  every index, span in spans {
    digits.has_factor(span)
      and every row in 0..block_rows { digits.spelled(span, row) == cell(columns, index, row) }
  }
}

spec fn dot(left: Plane, right: Plane, rows: Int) -> Int {
  if 0 < rows <= block_rows {
    dot(left, right, rows - 1) + left[rows - 1] * right[rows - 1]
  } else {
    0
  }
}

spec fn lanes_total(partial: [Int; lanes]) -> Int {
  partial[0]
    + partial[1]
    + partial[2]
    + partial[3]
    + partial[4]
    + partial[5]
    + partial[6]
    + partial[7]
}

// Each lane has had this many products, and together they're a dot product so far.
spec fn is_partial(partial: [Int; lanes], left: Plane, right: Plane, steps: Int) -> Bool {
  lanes_total(partial) == dot(left, right, lanes * steps)
    and every sum in partial { sum.abs() <= steps * base * base }
}

// What the first `count` sums add to a pair's total.
spec fn placed(left: Label, rights: [Label], sums: [Int], pair: Pair, count: Int) -> Int {
  if not 0 < count <= rights.size { return 0 }
  right = rights[count - 1]
  placed(left, rights, sums, pair, count - 1)
    + if left.column == pair.later and right.column == pair.earlier {
      (sums.get(count - 1) else 0) * place_value(left.place + right.place)
    } else {
      0
    }
}

// The dot product of two planes, over some of their rows.
spec fn plane_dot(weighted: Digits, i: Int, plain: Digits, j: Int, rows: Int) -> Int {
  if rows <= 0 { return 0 }
  plane_dot(weighted, i, plain, j, rows - 1)
    + weighted.digit(i, rows - 1) * plain.digit(j, rows - 1)
}

// What one weighted plane, times the first `count` plain ones, adds to a pair's total.
spec fn plane_total(
  weighted: Digits,
  i: Int,
  plain: Digits,
  count: Int,
  pair: Pair,
  rows: Int,
) -> Int {
  if count <= 0 { return 0 }
  j = count - 1
  plane_total(weighted, i, plain, j, pair, rows)
    + weighted.worth(i, pair.later) * plain.worth(j, pair.earlier)
      * plane_dot(weighted, i, plain, j, rows)
}

// The same for the plain planes from `start` up to `end`.
spec fn run_total(
  weighted: Digits,
  i: Int,
  plain: Digits,
  start: Int,
  end: Int,
  pair: Pair,
) -> Int {
  plane_total(weighted, i, plain, end, pair, block_rows)
    - plane_total(weighted, i, plain, start, pair, block_rows)
}

// What the first `height` rows of a tile add to a pair's total.
spec fn tile_total(
  weighted: Digits,
  top: Int,
  height: Int,
  plain: Digits,
  start: Int,
  end: Int,
  pair: Pair,
) -> Int {
  first = run_total(weighted, top, plain, start, end, pair)
  second = run_total(weighted, top + 1, plain, start, end, pair)
  if height > 1 { first + second } else if height > 0 { first } else { 0 }
}

// What a row of tiles, up to the plain plane `count`, adds to a pair's total.
spec fn band_total(weighted: Digits, top: Int, plain: Digits, count: Int, pair: Pair) -> Int {
  plane_total(weighted, top, plain, count, pair, block_rows)
    + if top + 1 < weighted.labels.size {
      plane_total(weighted, top + 1, plain, count, pair, block_rows)
    } else {
      0
    }
}

// What the first `count` weighted planes, times all the plain ones, add to a pair's total.
spec fn digit_total(weighted: Digits, plain: Digits, pair: Pair, count: Int, rows: Int) -> Int {
  if count <= 0 { return 0 }
  digit_total(weighted, plain, pair, count - 1, rows)
    + plane_total(weighted, count - 1, plain, plain.labels.size, pair, rows)
}

proof fn later_columns_add_nothing(weighted: Digits, i: Int, plain: Digits, start: Int, end: Int) {
  require 0 <= i, 0 <= start <= end <= plain.labels.size
  claim if i >= weighted.labels.size
      or start == end
      or plain.labels[start].column > weighted.labels[i].column {
    every pair: Pair { run_total(weighted, i, plain, start, end, pair) == 0 }
  }

  if end > start {
    later_columns_add_nothing(weighted, i, plain, start, end - 1)
  }
}

proof fn sums_give_run(
  weighted: Digits,
  i: Int,
  plain: Digits,
  start: Int,
  rights: [Label],
  sums: [Int],
  pair: Pair,
  count: Int,
) {
  require 0 <= i < min(weighted.labels.size, weighted.planes.size),
    0 <= start,
    0 <= count <= min(rights.size, sums.size)
  require start + count <= min(plain.labels.size, plain.planes.size)
  require every j in 0..count {
    rights[j] == plain.labels[start + j]
      and sums[j] == dot(weighted.planes[i], plain.planes[start + j], block_rows)
  }

  claim placed(weighted.labels[i], rights, sums, pair, count)
    == run_total(weighted, i, plain, start, start + count, pair)

  if count > 0 {
    sums_give_run(weighted, i, plain, start, rights, sums, pair, count - 1)
    dots_agree(weighted, i, plain, start + count - 1, block_rows)
    places_add(weighted.labels[i].place, rights[count - 1].place)
  }
}

proof fn dots_agree(weighted: Digits, i: Int, plain: Digits, j: Int, rows: Int) {
  require 0 <= i < weighted.planes.size, 0 <= j < plain.planes.size, 0 <= rows <= block_rows
  claim dot(weighted.planes[i], plain.planes[j], rows) == plane_dot(weighted, i, plain, j, rows)

  if rows > 0 { dots_agree(weighted, i, plain, j, rows - 1) }
}

proof fn places_add(a: Int, b: Int) {
  require a >= 0, b >= 0
  claim place_value(a + b) == place_value(a) * place_value(b)

  if a > 0 { places_add(a - 1, b) }
}

// Multiplying out the digits of every row gives the sum of the rows' products.
proof fn digits_give_total(
  weighted: Digits,
  plain: Digits,
  columns: [Column],
  weights: Plane,
  pair: Pair,
  rows: Int,
) {
  require 0 <= rows <= block_rows
  require every at: Position {
    weighted.value(at) == weights[at.row] * cell(columns, at.column, at.row)
  }

  require every at: Position {
    at.column >= columns.size or plain.value(at) == cell(columns, at.column, at.row)
  }

  claim digit_total(weighted, plain, pair, weighted.labels.size, rows)
    == rows_total(columns, weights, pair, rows)

  if rows > 0 {
    digits_give_total(weighted, plain, columns, weights, pair, rows - 1)
    row_adds_product(weighted, plain, pair, weighted.labels.size, rows - 1)
  } else {
    no_rows_add_nothing(weighted, plain, pair, weighted.labels.size)
  }
}

proof fn no_rows_add_nothing(weighted: Digits, plain: Digits, pair: Pair, count: Int) {
  claim digit_total(weighted, plain, pair, count, 0) == 0

  if count > 0 {
    no_rows_add_nothing(weighted, plain, pair, count - 1)
    prove every j in 0..=plain.labels.size {
      plane_total(weighted, count - 1, plain, j, pair, 0) == 0
    }
  }
}

proof fn row_adds_product(weighted: Digits, plain: Digits, pair: Pair, count: Int, row: Int) {
  require row >= 0
  claim digit_total(weighted, plain, pair, count, row + 1)
    == digit_total(weighted, plain, pair, count, row)
      + weighted.value_in(pair.later, row, count) * plain.value_in(
        pair.earlier, row, plain.labels.size,
      )

  if count > 0 {
    row_adds_product(weighted, plain, pair, count - 1, row)
    digit_adds_product(weighted, count - 1, plain, plain.labels.size, pair, row)
  }
}

proof fn digit_adds_product(
  weighted: Digits,
  i: Int,
  plain: Digits,
  count: Int,
  pair: Pair,
  row: Int,
) {
  require row >= 0
  claim plane_total(weighted, i, plain, count, pair, row + 1)
    == plane_total(weighted, i, plain, count, pair, row)
      + weighted.worth(i, pair.later) * weighted.digit(i, row)
        * plain.value_in(pair.earlier, row, count)

  if count > 0 { digit_adds_product(weighted, i, plain, count - 1, pair, row) }
}
