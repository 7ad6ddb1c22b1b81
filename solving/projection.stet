// A least-squares fit in whole numbers, and the check that it's right.

import big { Integer }

part least_squares, proofs/least_squares

import ../common/model { Change, Pair, exact_total }
import ./spare_cores

pub type Matrix = List<List<Integer>>

// The least-squares fit of one column on those before it, with a factor for each of them. The
// factors and the residual sum of squares are all to be divided by the denominator. A column that
// wasn't kept gets a factor of zero.
pub data Projection { factors: List<Integer>, residual: Integer, denominator: Integer }

pub fn Projection.is_solution(self, matrix: Matrix, target: Size) -> Bool {
  claim if result { @solves(matrix, target) }

  if @factors.size != target or @denominator.sign() <= 0 { return false }
  gaps = spare_cores.filled_by(target, target + 1, row => @measure_gap(matrix[row]))
  gaps[..target].all(gap => gap.is_zero()) and gaps[target].sub(@residual).is_zero()
}

fn Projection.measure_gap(self, row: [Integer]) -> Integer {
  claim row.size > @factors.size and result.value() == @gap(row)

  var gap = row[@factors.size].mul(@denominator)
  for column, factor in @factors {
    invariant gap.value()
      == row[@factors.size].value() * @denominator.value() - dot(row, @factors, column)

    if not factor.is_zero() and not row[column].is_zero() { gap = gap.sub(row[column].mul(factor)) }
  }

  gap
}

// The normal equations: what the fit leaves over is orthogonal to every earlier column, so no other
// factors leave less. Its product with the target is then the residual sum of squares.
pub spec fn Projection.solves(self, matrix: Matrix, target: Int) -> Bool {
  @factors.size == target
    and target < matrix.size
    and @denominator.value() > 0
    and (every row in 0..target { @gap(matrix[row]) == 0 })
    and @gap(matrix[target]) == @residual.value()
}

pub spec fn Projection.uses_only(self, kept: [Size]) -> Bool {
  every column, factor in @factors { factor.value() == 0 or kept.has(column) }
}

// Given a column's totals, this is its product with what the fit leaves over, times the
// denominator.
spec fn Projection.gap(self, row: [Integer]) -> Int {
  value_at(row, @factors.size) * @denominator.value() - dot(row, @factors, @factors.size)
}

spec fn dot(a: [Integer], b: [Integer], count: Int) -> Int {
  if count <= 0 {
    0
  } else {
    dot(a, b, count - 1) + value_at(a, count - 1) * value_at(b, count - 1)
  }
}

spec fn value_at(row: [Integer], index: Int) -> Int {
  if 0 <= index < row.size { row[index].value() } else { 0 }
}
