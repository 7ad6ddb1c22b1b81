// Eliminates a symmetric matrix of sums of products, and checks each fit that comes out.

import ../common/problem { Problem }
import ./bareiss
import ./bareiss_residues
import ./projection { Matrix, Projection }

// A smaller matrix is quicker in plain big integers.
const least_for_residues = 10

pub type Elimination {
  pub readonly matrix: Matrix,
  // The columns that aren't combinations of earlier ones, in order.
  pub readonly kept: List<Size>,
  fits: List<Projection?>,
}

// The matrix is square. Fails unless it's positive semidefinite, as the sums of real rows always
// are.
pub fn eliminate(take matrix: Matrix) -> Elimination fails Problem {
  claim if succeeds { result.matrix == old matrix }

  // Whatever its numbers are, a large matrix never takes the slow way.
  claim if old matrix.size >= least_for_residues { bareiss.eliminate never called }

  outcome = if matrix.size >= least_for_residues {
    bareiss_residues.eliminate(matrix)
  } else {
    bareiss.eliminate(matrix)
  }

  Elimination { matrix, kept: outcome.kept, fits: outcome.fits }
}

// Returns the fit of the last column, or of one that wasn't kept, on those before it.
//
// The elimination isn't proved, so its answer is put back into the original equations. That takes
// far less time than finding it did.
pub fn Elimination.project(self, target: Size) -> Projection {
  claim result.solves(@matrix, target) and result.uses_only(@kept)

  projection = @fits[target] else panic("the column has a fit")
  if not projection.is_solution(@matrix, target) { panic("the fit solves the normal equations") }
  for column, factor in projection.factors {
    if not factor.is_zero() and not @kept.has(column) {
      panic("only a column that was kept has a factor")
    }
  }

  projection
}

// Returns the fit of a column if the columns before it explain it exactly, and otherwise none.
pub fn Elimination.dependence(self, target: Size) -> Projection? {
  claim (result is none) == @kept.has(target)
  claim if result is some(found) {
    found.solves(@matrix, target) and found.uses_only(@kept) and found.residual.value() == 0
  }

  if @kept.has(target) { return none }
  projection = @project(target)
  if not projection.residual.is_zero() { panic("a column that wasn't kept has no residual") }
  projection
}
