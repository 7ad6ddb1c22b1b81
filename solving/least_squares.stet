// What the normal equations mean for the rows themselves. None of this is built.

part of projection

// The matrix has the totals of these rows, for these columns.
pub spec fn is_matrix_of(matrix: Matrix, rows: [Change], columns: [Int]) -> Bool {
  matrix.size == columns.size
    and (every column in columns { column >= 0 })
    and every i, totals in matrix {
      totals.size == columns.size and every j, total in totals {
        total.value() == exact_total(rows, Pair.of_columns(columns[i], columns[j]))
      }
    }
}

// What a fit leaves over on one row, times its denominator.
pub spec fn Projection.error(self, columns: [Int], row: Change) -> Int {
  @denominator.value() * cell(row, columns, @factors.size)
    - combination(@factors, @factors.size, columns, row)
}

// The weighted sum of squares that a fit leaves over, times the square of its denominator.
pub spec fn Projection.squares(self, columns: [Int], rows: [Change]) -> Int {
  rows.sum(row => row.weight * @error(columns, row) * @error(columns, row))
}

// The residual is the sum of squares, and no other factors leave less.
pub proof fn a_solution_is_least(
  fit: Projection,
  other: Projection,
  matrix: Matrix,
  rows: [Change],
  columns: [Int],
) {
  spec own = fit.denominator.value()
  spec others = other.denominator.value()

  require is_matrix_of(matrix, rows, columns), fit.solves(matrix, other.factors.size)
  require every row in rows { row.weight >= 0 }

  claim fit.squares(columns, rows) == fit.residual.value() * own
  claim fit.squares(columns, rows) * others * others <= other.squares(columns, rows) * own * own

  errors_are_orthogonal(fit, fit.factors, fit.factors.size, matrix, rows, columns)
  errors_are_orthogonal(fit, other.factors, fit.factors.size, matrix, rows, columns)
  gap_is_overlap(fit, fit.factors.size, matrix, rows, columns)
  squares_expand(fit, rows, columns)
  other_squares_expand(fit, other, rows, columns)
}

// A fit with no residual holds on every row that has any weight.
pub proof fn an_exact_fit_holds_on_every_row(
  fit: Projection,
  matrix: Matrix,
  rows: [Change],
  columns: [Int],
) {
  require is_matrix_of(matrix, rows, columns), fit.solves(matrix, fit.factors.size)
  require fit.residual.value() == 0, every row in rows { row.weight >= 0 }
  claim every row in rows { row.weight == 0 or fit.error(columns, row) == 0 }

  a_solution_is_least(fit, fit, matrix, rows, columns)
  squares_cannot_cancel(fit, rows, columns)
}

spec fn cell(row: Change, columns: [Int], position: Int) -> Int {
  model.value_at(row.values, columns.get(position) else 0)
}

// A row's first `count` columns, each times its factor.
spec fn combination(factors: [Integer], count: Int, columns: [Int], row: Change) -> Int {
  if count <= 0 { return 0 }
  combination(factors, count - 1, columns, row)
    + value_at(factors, count - 1) * cell(row, columns, count - 1)
}
