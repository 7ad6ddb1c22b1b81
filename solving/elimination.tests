import big { Integer }

fn matrix_of(rows: [List<Int>]) -> Matrix { rows.map(row => row.map(n => Integer.from_int(n))) }

// The sums of products of some columns of data.
fn products_of(columns: [List<Int>]) -> Matrix {
  matrix_of(columns.map(a => columns.map(b => List.filled_by(a.size, i => a[i] * b[i]).sum())))
}

fn Projection.describe(self) -> Text { "{@factors}, leaving {@residual}, over {@denominator}" }

// The fit of one column on those before it.
fn fit_of(columns: [List<Int>], target: Size) -> Text {
  eliminate(products_of(columns[..target + 1])).project(target).describe()
}

test "a line is fitted through three points" {
  columns: List<List<Int>> = [[1, 1, 1], [0, 1, 2], [1, 2, 4]]
  expect eliminate(products_of(columns)).kept == [0, 1, 2]
  expect fit_of(columns, 0) == "[], leaving 3, over 1"
  expect fit_of(columns, 1) == "[3], leaving 6, over 3"
  expect fit_of(columns, 2) == "[5, 9], leaving 1, over 6"
}

test "columns that add nothing are passed over" {
  found = eliminate(products_of([[0, 0, 0], [1, 1, 1], [0, 1, 2], [2, -1, -4], [1, 2, 4]]))
  expect found.kept == [1, 2, 4]
  expect found.project(0).describe() == "[], leaving 0, over 1"
  expect found.project(3).describe() == "[0, 12, -18], leaving 0, over 6"
  expect found.project(4).describe() == "[0, 5, 9, 0], leaving 1, over 6"
}

test "a matrix that no rows could give is refused" {
  expect eliminate(matrix_of([[-1]])) fails :impossible_totals
  expect eliminate(matrix_of([[1, 2], [2, 3]])) fails :impossible_totals

  // The second pivot is zero, but that column isn't a multiple of the first.
  expect eliminate(matrix_of([[1, 1, 0], [1, 1, 1], [0, 1, 5]])) fails :impossible_totals
}

test "an empty matrix has no columns" { expect eliminate([]).kept.is_empty() }

test "a matrix that's large enough to share among cores is solved too" {
  // Column k is 1 in the first k + 1 rows, so the counts 1 to 24 need a factor of -1 for each
  // column but the last.
  var columns = List.filled_by(24, k => List.filled_by(24, row => Int(row <= k)))
  columns.push(List.filled_by(24, row => row + 1))
  found = eliminate(products_of(columns)).project(24)
  expect found.factors.map(factor => factor.to_int()) == List.filled(23, some(-1)) + [some(24)]
  expect found.denominator.to_int() == 1 and found.residual.is_zero()
}

test "only a column with no residual is a dependence" {
  found = eliminate(products_of([[1, 1, 1], [0, 1, 2], [2, 4, 6]]))
  expect found.dependence(1) is none
  expect found.dependence(2)?.describe() == "[12, 12], leaving 0, over 6"
}

test "the check turns down a wrong fit" {
  matrix = products_of([[1, 1, 1], [0, 1, 2], [1, 2, 4]])
  right = eliminate(matrix).project(2)
  expect right.is_solution(matrix, 2)
  expect not Projection { ..right, factors: right.factors.reversed() }.is_solution(matrix, 2)
  expect not Projection { ..right, residual: Integer.from_int(0) }.is_solution(matrix, 2)
  expect not Projection { ..right, denominator: Integer.from_int(0) }.is_solution(matrix, 2)
}

test "a large matrix is solved although a prime divides every pivot" {
  // 2^26 - 5 is the first of the residues' primes, and the columns are in different rows.
  size = least_for_residues
  matrix = matrix_of(List.filled_by(size, i => List.filled_by(size, j => Int(i == j) * 67_108_859)))
  expect eliminate(matrix).kept.size == size
}
