// The algebra behind least_squares.stet.

part of projection

// The weighted sum of one column times a fit's errors.
spec fn overlap(fit: Projection, position: Int, rows: [Change], columns: [Int]) -> Int {
  rows.sum(row => row.weight * cell(row, columns, position) * fit.error(columns, row))
}

// The same for a combination of columns.
spec fn combined_overlap(
  fit: Projection,
  factors: [Integer],
  count: Int,
  rows: [Change],
  columns: [Int],
) -> Int {
  rows.sum(row => row.weight * combination(factors, count, columns, row) * fit.error(columns, row))
}

// The weighted sum of one column times a combination of columns.
spec fn moment(
  factors: [Integer],
  count: Int,
  position: Int,
  rows: [Change],
  columns: [Int],
) -> Int {
  rows.sum(
    row => row.weight * cell(row, columns, position) * combination(factors, count, columns, row)
  )
}

proof fn errors_are_orthogonal(
  fit: Projection,
  factors: [Integer],
  count: Int,
  matrix: Matrix,
  rows: [Change],
  columns: [Int],
) {
  require is_matrix_of(matrix, rows, columns),
    fit.solves(matrix, fit.factors.size),
    0 <= count <= fit.factors.size
  claim combined_overlap(fit, factors, count, rows, columns) == 0

  overlap_grows(fit, factors, count, rows, columns)
  if count > 0 {
    errors_are_orthogonal(fit, factors, count - 1, matrix, rows, columns)
    gap_is_overlap(fit, count - 1, matrix, rows, columns)
  }
}

proof fn overlap_grows(
  fit: Projection,
  factors: [Integer],
  count: Int,
  rows: [Change],
  columns: [Int],
) {
  claim combined_overlap(fit, factors, count, rows, columns)
    == if count <= 0 {
      0
    } else {
      combined_overlap(fit, factors, count - 1, rows, columns)
        + value_at(factors, count - 1) * overlap(fit, count - 1, rows, columns)
    }

  if rows.size > 0 {
    overlap_grows(fit, factors, count, rows[..rows.size - 1], columns)
  }
}

proof fn gap_is_overlap(
  fit: Projection,
  position: Int,
  matrix: Matrix,
  rows: [Change],
  columns: [Int],
) {
  require is_matrix_of(matrix, rows, columns), 0 <= position <= fit.factors.size < columns.size
  claim fit.gap(matrix[position]) == overlap(fit, position, rows, columns)

  dot_is_moment(fit.factors, fit.factors.size, position, matrix, rows, columns)
  overlap_expands(fit, position, rows, columns)
}

proof fn overlap_expands(fit: Projection, position: Int, rows: [Change], columns: [Int]) {
  require 0 <= position <= fit.factors.size < columns.size, every column in columns { column >= 0 }
  claim overlap(fit, position, rows, columns)
    == fit.denominator.value() * exact_total(
      rows,
      Pair.of_columns(columns[position], columns[fit.factors.size]),
    ) - moment(fit.factors, fit.factors.size, position, rows, columns)

  if rows.size > 0 {
    overlap_expands(fit, position, rows[..rows.size - 1], columns)
  }
}

proof fn dot_is_moment(
  factors: [Integer],
  count: Int,
  position: Int,
  matrix: Matrix,
  rows: [Change],
  columns: [Int],
) {
  require is_matrix_of(matrix, rows, columns),
    0 <= position < columns.size,
    0 <= count <= columns.size
  claim dot(matrix[position], factors, count) == moment(factors, count, position, rows, columns)

  moment_grows(factors, count, position, rows, columns)
  if count > 0 {
    dot_is_moment(factors, count - 1, position, matrix, rows, columns)
  }
}

proof fn moment_grows(
  factors: [Integer],
  count: Int,
  position: Int,
  rows: [Change],
  columns: [Int],
) {
  require 0 <= position < columns.size,
    count <= columns.size,
    every column in columns { column >= 0 }
  claim moment(factors, count, position, rows, columns)
    == if count <= 0 {
      0
    } else {
      moment(factors, count - 1, position, rows, columns)
        + value_at(factors, count - 1) * exact_total(
          rows,
          Pair.of_columns(columns[position], columns[count - 1]),
        )
    }

  if rows.size > 0 {
    moment_grows(factors, count, position, rows[..rows.size - 1], columns)
  }
}

proof fn squares_expand(fit: Projection, rows: [Change], columns: [Int]) {
  claim fit.squares(columns, rows)
    == fit.denominator.value() * overlap(fit, fit.factors.size, rows, columns)
      - combined_overlap(fit, fit.factors, fit.factors.size, rows, columns)

  if rows.size > 0 { squares_expand(fit, rows[..rows.size - 1], columns) }
}

// How much more than this fit another leaves over, apart from the terms that the normal equations
// make zero.
spec fn excess_over(fit: Projection, other: Projection, rows: [Change], columns: [Int]) -> Int {
  (own, others) = (fit.denominator.value(), other.denominator.value())
  with_own = combined_overlap(fit, fit.factors, fit.factors.size, rows, columns)
  with_others = combined_overlap(fit, other.factors, fit.factors.size, rows, columns)
  other.squares(columns, rows) * own * own
    - fit.squares(columns, rows) * others * others
    - 2 * others * (others * with_own - own * with_others)
}

// Another fit's errors are this one's plus a combination of columns, whose own square can only add.
proof fn other_squares_expand(fit: Projection, other: Projection, rows: [Change], columns: [Int]) {
  spec count = fit.factors.size
  spec own = fit.denominator.value()
  spec others = other.denominator.value()

  require other.factors.size == count, every row in rows { row.weight >= 0 }

  claim excess_over(fit, other, rows, columns) >= 0

  if rows.last() is some(row) {
    rest = rows[..rows.size - 1]
    other_squares_expand(fit, other, rest, columns)
    fitted = combination(fit.factors, count, columns, row)
    other_fitted = combination(other.factors, count, columns, row)
    error = fit.error(columns, row)
    other_error = other.error(columns, row)
    prove fit.squares(columns, rows) == fit.squares(columns, rest) + row.weight * error * error
    prove other.squares(columns, rows)
      == other.squares(columns, rest) + row.weight * other_error * other_error
    prove combined_overlap(fit, fit.factors, count, rows, columns)
      == combined_overlap(fit, fit.factors, count, rest, columns) + row.weight * fitted * error
    prove combined_overlap(fit, other.factors, count, rows, columns)
      == combined_overlap(fit, other.factors, count, rest, columns)
        + row.weight * other_fitted * error
    shift = others * fitted - own * other_fitted
    prove excess_over(fit, other, rows, columns)
      == excess_over(fit, other, rest, columns) + row.weight * shift * shift
    square_is_not_negative(row.weight, shift)
  }
}

proof fn squares_cannot_cancel(fit: Projection, rows: [Change], columns: [Int]) {
  require every row in rows { row.weight >= 0 }
  claim fit.squares(columns, rows) >= 0
  claim if fit.squares(columns, rows) == 0 {
    every row in rows { row.weight == 0 or fit.error(columns, row) == 0 }
  }

  if rows.last() is some(row) { squares_cannot_cancel(fit, rows[..rows.size - 1], columns) }
}

proof fn square_is_not_negative(weight: Int, number: Int) {
  require weight >= 0
  claim if weight == 0 or number == 0 {
    weight * number * number == 0
  } else {
    weight * number * number > 0
  }
}
