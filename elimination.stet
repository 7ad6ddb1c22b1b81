// Fraction-free elimination (Bareiss's method) on a symmetric matrix of sums of products.
//
// Every number along the way is a determinant of part of the matrix, so each division is exact.
// Columns are taken in order, with no pivoting. A column's pivot is then proportional to the sum of
// squares that the earlier columns leave unexplained, and is zero only if they explain it exactly.

import big { Integer }
import ./fraction { divide_exactly }
import ./problem { Problem }

// Fewer rows than this aren't worth sharing among cores.
const parallel_rows = 16

pub type Matrix = List<List<Integer>>

pub type Elimination {
  pub readonly matrix: Matrix,
  // The upper triangle: reduced[i][j - i] is in row i and column j.
  reduced: Matrix,
  // The columns that aren't combinations of earlier ones, in order.
  pub readonly kept: List<Size>,
}

// The least-squares fit of one column on those before it, with a factor for each of them. The
// factors and the residual sum of squares are all to be divided by the denominator.
pub data Projection { factors: List<Integer>, residual: Integer, denominator: Integer }

// The matrix is square. Fails unless it's positive semidefinite, as the sums of real rows always
// are.
pub fn eliminate(take matrix: Matrix) -> Elimination fails Problem {
  claim if succeeds { result.matrix == old matrix }

  var reduced: Matrix = List.filled_by(matrix.size, i => copy matrix[i][i..])
  var kept = List<Size>(), last_pivot = Integer.from_int(1)
  for column in 0..matrix.size {
    if reduced[column].all(entry => entry.is_zero()) { continue }
    pivot = reduced[column][0]
    if pivot.sign() <= 0 { fail Problem.impossible_totals }

    reduce(reduced[column], edit reduced[column + 1..], last_pivot)
    last_pivot = reduced[column][0]
    kept.push(column)
  }

  Elimination { matrix, reduced, kept }
}

fn reduce(pivot_row: [Integer], edit later_rows: [List<Integer>], last_pivot: Integer) {
  if later_rows.size < parallel_rows {
    for index, edit row in later_rows { reduce_row(edit row, pivot_row, index + 1, last_pivot) }
  } else {
    later_rows.parallel_each((index, edit row) => {
      reduce_row(edit row, pivot_row, index + 1, last_pivot)
    })
  }
}

// `distance` is how far the row is below the pivot's.
fn reduce_row(edit row: [Integer], pivot_row: [Integer], distance: Size, last_pivot: Integer) {
  above = pivot_row[distance..]
  for j, edit entry in row {
    entry = divide_exactly(entry.mul(pivot_row[0]).sub(above[0].mul(above[j])), last_pivot)
  }
}

// Fits a column to those before it. One that wasn't kept gets a factor of zero.
//
// The elimination isn't proved, so its answer is put back into the original equations. That takes
// far less time than finding it did.
pub fn Elimination.project(self, target: Size) -> Projection {
  claim result.solves(@matrix, target)

  projection = @back_substitute(target)
  if not projection.is_solution(@matrix, target) { panic("the fit solves the normal equations") }
  projection
}

// Returns the fit of a column if the columns before it explain it exactly, and otherwise none.
pub fn Elimination.dependence(self, target: Size) -> Projection? {
  claim if result is some(found) {
    found.solves(@matrix, target) and found.residual.value() == 0
  }

  if @kept.has(target) { return none }
  projection = @project(target)
  if not projection.residual.is_zero() { panic("a column that wasn't kept has no residual") }
  projection
}

fn Elimination.back_substitute(self, target: Size) -> Projection {
  basis = @kept.filter(column => column < target)

  // The last pivot is the basis's determinant, so by Cramer's rule it makes every factor whole.
  denominator = if basis.last() is some(last) { @reduced[last][0] } else { Integer.from_int(1) }
  var factors = List.filled(target, Integer.from_int(0))
  for index, column in reverse basis {
    row = @reduced[column]
    var rest = row[target - column].mul(denominator)
    for later in basis[index + 1..] { rest = rest.sub(row[later - column].mul(factors[later])) }
    factors[column] = divide_exactly(rest, row[0])
  }

  Projection { factors, residual: @reduced[target][0], denominator }
}

fn Projection.is_solution(self, matrix: Matrix, target: Size) -> Bool {
  claim if result { @solves(matrix, target) }

  if @factors.size != target or @denominator.sign() <= 0 { return false }
  for row in 0..target {
    if not @measure_gap(matrix[row]).is_zero() { return false }
  }

  @measure_gap(matrix[target]).sub(@residual).is_zero()
}

fn Projection.measure_gap(self, row: [Integer]) -> Integer {
  claim row.size > @factors.size and result.value() == @gap(row)

  var gap = row[@factors.size].mul(@denominator)
  for column, factor in @factors {
    invariant gap.value()
      == row[@factors.size].value() * @denominator.value() - dot(row, @factors, column)

    gap = gap.sub(row[column].mul(factor))
  }

  gap
}

// The normal equations: what the fit leaves over is orthogonal to every earlier column, so no other
// factors leave less. Its product with the target is then the residual sum of squares.
pub spec fn Projection.solves(self, matrix: Matrix, target: Int) -> Bool {
  @factors.size == target
    and target < matrix.size
    and @denominator.value() > 0
    and (every row in 0..target { @gap(matrix[row]) == 0 })
    and @gap(matrix[target]) == @residual.value()
}

// Given a column's totals, this is its product with what the fit leaves over, times the
// denominator.
spec fn Projection.gap(self, row: [Integer]) -> Int {
  value_at(row, @factors.size) * @denominator.value() - dot(row, @factors, @factors.size)
}

spec fn dot(a: [Integer], b: [Integer], count: Int) -> Int {
  if count <= 0 {
    0
  } else {
    dot(a, b, count - 1) + value_at(a, count - 1) * value_at(b, count - 1)
  }
}

spec fn value_at(row: [Integer], index: Int) -> Int {
  if 0 <= index < row.size { row[index].value() } else { 0 }
}
