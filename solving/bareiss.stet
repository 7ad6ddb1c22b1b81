// Fraction-free elimination (Bareiss's method) on a symmetric matrix of sums of products.
//
// Every number along the way is a determinant of part of the matrix, so each division is exact.
// Columns are taken in order, with no pivoting. A column's pivot is then proportional to the sum of
// squares that the earlier columns leave unexplained, and is zero only if they explain it exactly.

import big { Integer }
import ../common/problem { Problem }
import ../statistics/fraction { divide_exactly }
import ./projection { Matrix, Projection }

// Fewer rows than this aren't worth sharing among cores.
const parallel_rows = 16

pub data Outcome {
  // The columns that aren't combinations of earlier ones, in order.
  kept: List<Size>,
  // There's a fit for each other column, and for the last.
  fits: List<Projection?>,
}

// The matrix is square. Fails unless it's positive semidefinite, as the sums of real rows always
// are.
pub fn eliminate(matrix: Matrix) -> Outcome fails Problem {
  // The upper triangle: reduced[i][j - i] is in row i and column j.
  var reduced: Matrix = List.filled_by(matrix.size, i => copy matrix[i][i..])
  var kept = List<Size>(), last_pivot = Integer.from_int(1)
  for column in 0..matrix.size {
    if reduced[column].all(entry => entry.is_zero()) { continue }
    pivot = reduced[column][0]
    if pivot.sign() <= 0 { fail Problem.impossible_totals }

    reduce(reduced[column], edit reduced[column + 1..], last_pivot)
    last_pivot = reduced[column][0]
    kept.push(column)
  }

  var fits = List<Projection?>.filled(matrix.size, none)
  for target in targets(kept, matrix.size) { fits[target] = back_substitute(reduced, kept, target) }
  Outcome { kept, fits }
}

// The columns that get a fit.
pub fn targets(kept: [Size], size: Size) -> List<Size> {
  List<Size>
    .filled_by(size, column => column)
    .filter(column => column == size - 1 or not kept.has(column))
}

fn reduce(pivot_row: [Integer], edit later_rows: [List<Integer>], last_pivot: Integer) {
  if later_rows.size < parallel_rows {
    for index, edit row in later_rows { reduce_row(edit row, pivot_row, index + 1, last_pivot) }
  } else {
    later_rows.parallel_each((index, edit row) => {
      reduce_row(edit row, pivot_row, index + 1, last_pivot)
    })
  }
}

// `distance` is how far the row is below the pivot's.
fn reduce_row(edit row: [Integer], pivot_row: [Integer], distance: Size, last_pivot: Integer) {
  above = pivot_row[distance..]
  for j, edit entry in row {
    entry = divide_exactly(entry.mul(pivot_row[0]).sub(above[0].mul(above[j])), last_pivot)
  }
}

fn back_substitute(reduced: Matrix, kept: [Size], target: Size) -> Projection {
  basis = kept.filter(column => column < target)

  // The last pivot is the basis's determinant, so by Cramer's rule it makes every factor whole.
  denominator = if basis.last() is some(last) { reduced[last][0] } else { Integer.from_int(1) }
  var factors = List.filled(target, Integer.from_int(0))
  for index, column in reverse basis {
    row = reduced[column]
    var rest = row[target - column].mul(denominator)
    for later in basis[index + 1..] { rest = rest.sub(row[later - column].mul(factors[later])) }
    factors[column] = divide_exactly(rest, row[0])
  }

  Projection { factors, residual: reduced[target][0], denominator }
}
