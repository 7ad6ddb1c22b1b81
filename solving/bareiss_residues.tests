import random
import ../common/vector { whole }
import ./bareiss

type Columns = Int where 0 <= it <= 12

// The sums of products of some rows. A third of the columns are combinations of earlier ones, and
// the last `withdrawn` rows have negative weights.
fn any_matrix(seed: u64, size: Size, rows: Size, withdrawn: Size) -> Matrix {
  var rng = random.new(seed), columns = List<List<Integer>>()
  for _ in 0..size {
    shift = rng.below(64)
    var column = List.filled_by(rows, _ => Integer.from_int(Int.wrap(rng.next()) >> shift))
    if rng.below(3) == 0 {
      column.fill(Integer.from_int(0))
      for earlier in columns {
        factor = rng.between(-2, 2)
        for row, value in earlier { column[row] = column[row].add(value.mul_int(factor)) }
      }
    }

    columns.push(column)
  }

  weights = List.filled_by(rows, row => {
    Int(rng.next() >> rng.between(1, 63)) * if row < rows - withdrawn { 1 } else { -1 }
  })

  columns.map(a => columns.map(b => {
    var sum = Integer.from_int(0)
    for row, weight in weights { sum = sum.add(a[row].mul(b[row]).mul_int(weight)) }
    sum
  }))
}

fn expect_plain_outcome(matrix: Matrix) { expect eliminate(matrix) == bareiss.eliminate(matrix) }

test "residues give the same numbers as big integers" (seed: u64, size: Columns, rows: Columns) {
  expect_plain_outcome(any_matrix(seed, size, rows, 0))
}

test "so they do for a matrix that's shared among cores" {
  expect_plain_outcome(any_matrix(each(u64(1), 2), spare_cores.least_columns + 3, each(9, 30), 0))
}

fn expect_plain_verdict(matrix: Matrix) {
  quick = eliminate(matrix) catch _ {
    expect bareiss.eliminate(matrix) fails :impossible_totals
    return
  }

  expect quick == bareiss.eliminate(matrix)
}

type Withdrawn = Int where 1 <= it <= 4

test "they refuse just the matrices that big integers do" (
  seed: u64,
  size: Columns,
  withdrawn: Withdrawn,
) {
  expect_plain_verdict(any_matrix(seed, size, 12, withdrawn))
}

// The primes that an elimination tries first.
fn leading_primes(sets: Size) -> List<F64> {
  var primes = Primes.new()
  primes.next_sets(sets).flat_map(moduli => moduli.primes.list())
}

fn product_of(primes: [F64]) -> Integer {
  var product = Integer.from_int(1)
  for prime in primes { product = product.mul_int(whole(prime)) }
  product
}

test "they agree on small matrices whose pivots are zero or negative" {
  // The second scale makes the last column look like zeros to the first eight primes.
  scale = each(Integer.from_int(1), product_of(leading_primes(1)))
  for n in 0..3.pow(6) {
    [a, b, c, d, e, f] = List.filled_by(6, at => Integer.from_int(n / 3.pow(at) % 3 - 1)) else never
    expect_plain_verdict([
      [a, b, c.mul(scale)],
      [b, d, e.mul(scale)],
      [c.mul(scale), e.mul(scale), f.mul(scale).mul(scale)],
    ])
  }
}

test "an entry that's far larger than its diagonal is refused" {
  (one, multiple) = (Integer.from_int(1), product_of(leading_primes(1)))
  expect eliminate([[one, multiple], [multiple, one]]) fails :impossible_totals
}

test "a pivot that some of the primes divide isn't taken for zero" {
  expect_plain_outcome([[product_of(leading_primes(1)[..each(1, lanes)])]])
}

// Returns 1, or one of the first few primes, or the product of one or more whole sets of them.
fn any_unlucky_factor(edit rng: random.Rng) -> Integer {
  primes = leading_primes(3)
  first = rng.below(primes.size)
  match rng.below(6) {
    0 => product_of(primes[first..first + 1])
    1 => product_of(primes.chunk(first / lanes, lanes))
    2 => product_of(primes[..(first + 1).round_up(lanes)])
    else => Integer.from_int(1)
  }
}

// Scaling a column hides its whole row from some primes. Raising the first pivot hides just that.
fn with_unlucky_pivots(seed: u64, take matrix: Matrix) -> Matrix {
  var rng = random.new(seed)
  scales = matrix.map(_ => any_unlucky_factor(edit rng))
  for i, edit row in matrix {
    for j, edit entry in row { entry = entry.mul(scales[i]).mul(scales[j]) }
  }

  if matrix.is_empty() { return matrix }
  factor = any_unlucky_factor(edit rng)
  matrix[0][0] = (matrix[0][0].div_rounded(factor, :ceiling) else panic("it isn't 0")).mul(factor)
  matrix
}

type FewColumns = Int where 0 <= it <= 7

test "residues decide every matrix, whichever primes divide its pivots" (
  seed: u64,
  size: FewColumns,
  rows: FewColumns,
  is_mistaken: Bool,
) {
  expect_plain_verdict(with_unlucky_pivots(seed, any_matrix(seed, size, rows, Int(is_mistaken))))
}

test "residues solve a survey whose total weight is one of their primes" {
  // The weights come to 67,108.859, and the columns are a constant, x and x squared.
  rows = [(20_000_000, 1), (40_000_000, 2), (7_108_859, 5)]
  matrix = List.filled_by(3, i => List.filled_by(3, j => {
    Integer.from_int(rows.sum(((weight, x)) => weight * x.pow(i + j)))
  }))

  expect eliminate(matrix) == bareiss.eliminate(matrix)
}

test "three rows need few primes, however many variables they have" {
  // Each total has under 200 bits, so a determinant of four rows has under 800, or four sets.
  expect agreeing_passes(any_matrix(1, 60, 3, 0)).size <= 4
}

type ManyColumns = Int where 1 <= it <= 40

test "the primes that are used grow only with the columns that are kept" (
  seed: u64,
  size: ManyColumns,
  rows: Columns,
) {
  matrix = any_matrix(seed, size, rows, 0)
  longest = matrix.flatten().map(entry => entry.magnitude.bit_length()).max() else 0

  // No determinant has more rows than this. Each adds a total's bits, and a few for the sum.
  most_rows = eliminate(matrix).kept.size + 1
  expect agreeing_passes(matrix).size <= sets_for(most_rows * (longest + 4))
}

test "a dropped column can be far longer than all that were kept" {
  long = Integer.from_int(1).shl(900)
  row = [Integer.from_int(1), long, Integer.from_int(3)]
  expect_plain_outcome(row.map(a => row.map(b => a.mul(b))))
}
