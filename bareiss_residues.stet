// The elimination of bareiss.stet, step for step, with each of its determinants held as residues.
//
// No step mixes two primes, so each eight of them go through the whole elimination by themselves,
// on any core. Only the pivots and the fits are then turned back into big integers.

import big { Integer }
import ./bareiss { Outcome, targets }
import ./problem { Problem }
import ./projection { Matrix, Projection }
import ./residues { Moduli, moduli_for, negated, numbers_from }
import ./spare_cores
import ./vector { Vector, lanes }

// What one set of moduli found: the pivots, and then each target's residual and factors.
data Pass { kept: List<Size>, results: List<Vector> }

// Returns what bareiss.eliminate does, or none if the residues can't decide. They can't if one of
// the primes happens to divide a pivot, or for some matrices that no rows could give.
pub fn eliminate(matrix: Matrix) -> Outcome? fails Problem {
  moduli = moduli_for(try determinant_bits(matrix))
  passes = spare_cores.filled_by(matrix.size, moduli.size, index => run(matrix, moduli[index]))

  // A row was only passed over if it was zero for every prime, and so is zero.
  kept = try passes[0]?.kept
  var residues = List<List<Vector>>()
  for found in take passes {
    pass = try found
    if pass.kept != kept { return none }
    residues.push(pass.results)
  }

  numbers = numbers_from(residues, moduli, matrix.size)
  pivots = numbers[..kept.size]
  if pivots.any(pivot => pivot.negative) { fail Problem.impossible_totals }

  var fits = List<Projection?>.filled(matrix.size, none), at = kept.size
  for target in targets(kept, matrix.size) {
    basis = kept.filter(column => column < target)
    var factors = List.filled(target, Integer.from_int(0))
    for index, column in basis { factors[column] = numbers[at + 1 + index] }
    denominator = if basis.is_empty() { Integer.from_int(1) } else { pivots[basis.size - 1] }
    fits[target] = Projection { factors, residual: numbers[at], denominator }
    at += 1 + basis.size
  }

  Outcome { kept, fits }
}

// Returns a number of bits that holds any determinant of part of the matrix.
//
// In sums of real rows, no entry is over the roots of its two diagonal entries times each other,
// and this returns none if one is. Dividing each row and column by its root leaves entries within
// 1, and by Hadamard's inequality, n rows of those have a determinant within n^(n/2).
fn determinant_bits(matrix: Matrix) -> Size? {
  roots = List.filled_by(matrix.size, i => matrix[i][i].magnitude.bit_length().ceil_div(2))
  for i, row in matrix {
    for j in i..row.size {
      if row[j].magnitude.bit_length() > roots[i] + roots[j] { return none }
    }
  }

  2 * roots.sum() + (matrix.size * matrix.size.bit_width()).ceil_div(2)
}

simd fn run(matrix: Matrix, moduli: Moduli) -> Pass? {
  size = matrix.size
  var triangle = List<Vector>(), starts = List<Size>()
  triangle.reserve(size * (size + 1) / 2)
  for i, row in matrix {
    starts.push(triangle.size)
    for entry in row[i..] { triangle.push(moduli.residues_of(entry)) }
  }

  // inverses[k] divides by the pivot of kept[k].
  var kept = List<Size>(), inverses = List<Vector>(), results = List<Vector>()
  var last_inverse = [1.0; lanes]
  for column, start in starts {
    end = start + size - column
    pivot = triangle[start]
    if pivot.has(0.0) {
      if triangle[start..end].all(entry => entry == [0.0; lanes]) { continue }
      return none
    }

    reduce(triangle[start..end], edit triangle[end..], last_inverse, moduli)
    last_inverse = moduli.inverse(pivot)
    kept.push(column)
    inverses.push(last_inverse)
    results.push(pivot)
  }

  for target in targets(kept, size) {
    basis = kept.filter(column => column < target)
    denominator = if basis.is_empty() { [1.0; lanes] } else { results[basis.size - 1] }
    results.push(triangle[starts[target]])
    first = results.size
    for column in basis {
      results.push(moduli.mul(triangle[starts[column] + target - column], denominator))
    }

    edit factors = results[first..]
    for index, column in reverse basis {
      factors[index] = moduli.mul(factors[index], inverses[index])
      opposite = negated(factors[index])
      for at, earlier in basis[..index] {
        factors[at] =
          moduli.mul_add(triangle[starts[earlier] + column - earlier], opposite, factors[at])
      }
    }
  }

  Pass { kept, results }
}

// Bareiss's step: entry = (entry * pivot - left * above) / last pivot.
inline fn reduce(
  pivot_row: [Vector],
  edit later_rows: [Vector],
  last_inverse: Vector,
  moduli: Moduli,
) {
  pivot = moduli.mul(pivot_row[0], last_inverse)
  var start = 0
  for distance in 1..pivot_row.size {
    above = pivot_row[distance..]
    left = negated(moduli.mul(above[0], last_inverse))
    edit row = later_rows[start..start + above.size]
    for j, edit entry in row {
      var scaled = [0.0; lanes]
      for lane in 0..lanes { scaled[lane] = entry[lane] * pivot[lane] }
      entry = moduli.mul_add(left, above[j], scaled)
    }

    start += above.size
  }
}
