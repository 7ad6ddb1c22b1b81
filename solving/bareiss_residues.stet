// The elimination of bareiss.stet, step for step, with each of its determinants held as residues.
//
// No step mixes two primes, so each eight of them go through the whole elimination by themselves,
// on any core. Only the pivots and the fits are then turned back into big integers.

import big { Integer }
import ../common/problem { Problem }
import ../common/vector { Vector, lanes }
import ./bareiss { Outcome, targets }
import ./projection { Matrix, Projection }
import ./residues { Moduli, Primes, negated, numbers_from, sets_for }
import ./spare_cores

// What one set of moduli found.
data Pass {
  moduli: Moduli,
  // For each column, whether its pivot wasn't zero.
  has_pivot: List<Bool>,
  // Whether a pivot was zero although the rest of its row wasn't, which no rows could give.
  is_impossible: Bool,
  // The pivots, and then each target's residual and factors.
  results: List<Vector>,
}

// Returns what bareiss.eliminate does, and fails when it does.
pub fn eliminate(matrix: Matrix) -> Outcome fails Problem {
  passes = agreeing_passes(matrix)
  if passes.any(pass => pass.is_impossible) { fail Problem.impossible_totals }

  kept = kept_columns(passes[0].has_pivot)
  var moduli = List<Moduli>(), residues = List<List<Vector>>()
  for pass in take passes {
    moduli.push(pass.moduli)
    residues.push(pass.results)
  }

  numbers = numbers_from(residues, moduli, matrix.size)
  pivots = numbers[..kept.size]
  if pivots.any(pivot => pivot.negative) { fail Problem.impossible_totals }

  var fits = List<Projection?>.filled(matrix.size, none), at = kept.size
  for target in targets(kept, matrix.size) {
    basis = kept.filter(column => column < target)
    var factors = List.filled(target, Integer.from_int(0))
    for index, column in basis { factors[column] = numbers[at + 1 + index] }
    denominator = if basis.is_empty() { Integer.from_int(1) } else { pivots[basis.size - 1] }
    fits[target] = Projection { factors, residual: numbers[at], denominator }
    at += 1 + basis.size
  }

  Outcome { kept, fits }
}

// Returns passes that all found the same pivots to be zero, and enough of them to hold every
// determinant that they met. Those pivots are then zero, since nothing else so short is a multiple
// of so many primes.
//
// A prime that happens to divide a pivot can hide it, but can't make one up. So where two passes
// first differ, the one without a pivot is wrong, and other primes take its place.
fn agreeing_passes(matrix: Matrix) -> List<Pass> fails Problem {
  roots = root_bits(matrix)

  // The first pass shows which columns are kept, and so how many more passes it takes.
  var passes = List<Pass>(), primes = Primes.new(), needed = 1
  while passes.size < needed {
    decreases primes.limit

    moduli = primes.next_sets(needed - passes.size)
    found = spare_cores.filled_by(matrix.size, moduli.size, index => run(matrix, moduli[index]))
    for each in take found {
      if each is some(pass) { passes.push(pass) }
    }

    best = passes.map(pass => copy pass.has_pivot).max() else continue
    passes.retain(pass => pass.has_pivot == best)
    needed = sets_for(determinant_bits(roots, best))
  }

  passes
}

fn kept_columns(has_pivot: [Bool]) -> List<Size> {
  List<Size>.filled_by(has_pivot.size, column => column).filter(column => has_pivot[column])
}

// Returns how many bits hold the root of each diagonal entry. In sums of real rows, no entry is
// over its row's root times its column's, and this fails if one plainly is.
fn root_bits(matrix: Matrix) -> List<Size> fails Problem {
  roots = List<Size>.filled_by(matrix.size, i => matrix[i][i].magnitude.bit_length().ceil_div(2))
  for i, row in matrix {
    for j in i..row.size {
      if row[j].magnitude.bit_length() > roots[i] + roots[j] { fail Problem.impossible_totals }
    }
  }

  roots
}

// Returns a number of bits that holds any determinant in the elimination. Its rows have pivots, all
// but at most one, and so do its columns.
//
// Dividing each row and column by its root leaves entries within 1, and by Hadamard's inequality, n
// rows of those have a determinant within n^(n/2).
fn determinant_bits(roots: [Size], has_pivot: [Bool]) -> Size {
  var used = List<Size>(), others = List<Size>()
  for column, root in roots {
    if has_pivot[column] { used.push(root) } else { others.push(root) }
  }

  if others.max() is some(longest) { used.push(longest) }
  2 * used.sum() + (used.size * used.size.bit_width()).ceil_div(2)
}

// Returns none if only some of the primes divide a pivot.
simd fn run(matrix: Matrix, moduli: Moduli) -> Pass? {
  size = matrix.size
  var triangle = List<Vector>(), starts = List<Size>()
  triangle.reserve(size * (size + 1) / 2)
  for i, row in matrix {
    starts.push(triangle.size)
    for entry in row[i..] { triangle.push(moduli.residues_of(entry)) }
  }

  // inverses[k] divides by the pivot of kept[k].
  var kept = List<Size>(), inverses = List<Vector>(), results = List<Vector>()
  var last_inverse = [1.0; lanes], has_pivot = List.filled(size, false), is_impossible = false
  for column, start in starts {
    end = start + size - column
    pivot = triangle[start]
    if pivot == [0.0; lanes] {
      if triangle[start..end].any(entry => entry != [0.0; lanes]) { is_impossible = true }
      continue
    }

    if pivot.has(0.0) { return none }
    reduce(triangle[start..end], edit triangle[end..], last_inverse, moduli)
    last_inverse = moduli.inverse(pivot)
    has_pivot[column] = true
    kept.push(column)
    inverses.push(last_inverse)
    results.push(pivot)
  }

  for target in targets(kept, size) {
    basis = kept.filter(column => column < target)
    denominator = if basis.is_empty() { [1.0; lanes] } else { results[basis.size - 1] }
    results.push(triangle[starts[target]])
    first = results.size
    for column in basis {
      results.push(moduli.mul(triangle[starts[column] + target - column], denominator))
    }

    edit factors = results[first..]
    for index, column in reverse basis {
      factors[index] = moduli.mul(factors[index], inverses[index])
      opposite = negated(factors[index])
      for at, earlier in basis[..index] {
        factors[at] =
          moduli.mul_add(triangle[starts[earlier] + column - earlier], opposite, factors[at])
      }
    }
  }

  Pass { moduli, has_pivot, is_impossible, results }
}

// Bareiss's step: entry = (entry * pivot - left * above) / last pivot.
inline fn reduce(
  pivot_row: [Vector],
  edit later_rows: [Vector],
  last_inverse: Vector,
  moduli: Moduli,
) {
  pivot = moduli.mul(pivot_row[0], last_inverse)
  var start = 0
  for distance in 1..pivot_row.size {
    above = pivot_row[distance..]
    left = negated(moduli.mul(above[0], last_inverse))
    edit row = later_rows[start..start + above.size]
    for j, edit entry in row {
      var scaled = [0.0; lanes]
      for lane in 0..lanes { scaled[lane] = entry[lane] * pivot[lane] }
      entry = moduli.mul_add(left, above[j], scaled)
    }

    start += above.size
  }
}
