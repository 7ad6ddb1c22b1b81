import random
import ./bareiss

type Columns = Int where 0 <= it <= 12

// The sums of products of some rows. A third of the columns are combinations of earlier ones, and
// the last `withdrawn` rows have negative weights.
fn any_matrix(seed: u64, size: Size, rows: Size, withdrawn: Size) -> Matrix {
  var rng = random.new(seed), columns = List<List<Integer>>()
  for _ in 0..size {
    shift = rng.below(64)
    var column = List.filled_by(rows, _ => Integer.from_int(Int.wrap(rng.next()) >> shift))
    if rng.below(3) == 0 {
      column.fill(Integer.from_int(0))
      for earlier in columns {
        factor = rng.between(-2, 2)
        for row, value in earlier { column[row] = column[row].add(value.mul_int(factor)) }
      }
    }

    columns.push(column)
  }

  weights = List.filled_by(rows, row => {
    Int(rng.next() >> rng.between(1, 63)) * if row < rows - withdrawn { 1 } else { -1 }
  })

  columns.map(a => columns.map(b => {
    var sum = Integer.from_int(0)
    for row, weight in weights { sum = sum.add(a[row].mul(b[row]).mul_int(weight)) }
    sum
  }))
}

// A prime divides about one pivot in 2^26, so a generated matrix is all but sure to be decided.
fn expect_plain_outcome(matrix: Matrix) {
  if eliminate(matrix) is some(outcome) {
    expect outcome == bareiss.eliminate(matrix)
  } else {
    pivots = List.filled_by(matrix.size, last => {
      part = matrix[..last + 1].map(row => copy row[..last + 1])
      bareiss.eliminate(part).fits[last]?.residual else Integer.from_int(0)
    })

    primes = moduli_for(determinant_bits(matrix) else 0).flat_map(each => each.primes.list())
    expect pivots.any(pivot => not pivot.is_zero() and primes.any(prime => divides(prime, pivot)))
  }
}

fn divides(prime: F64, number: Integer) -> Bool {
  divisor = Integer.from_float(prime) else panic("it's finite")
  number.div_rem_truncated(divisor)?.remainder == Integer.from_int(0)
}

test "residues give the same numbers as big integers" (seed: u64, size: Columns, rows: Columns) {
  expect_plain_outcome(any_matrix(seed, size, rows, 0))
}

test "so they do for a matrix that's shared among cores" {
  expect_plain_outcome(any_matrix(each(u64(1), 2), spare_cores.least_columns + 3, each(9, 30), 0))
}

fn expect_plain_verdict(matrix: Matrix) {
  quick = eliminate(matrix) catch _ {
    expect bareiss.eliminate(matrix) fails :impossible_totals
    return
  }

  if quick is some(outcome) { expect outcome == bareiss.eliminate(matrix) }
}

type Withdrawn = Int where 1 <= it <= 4

test "they never accept a matrix that big integers refuse" (
  seed: u64,
  size: Columns,
  withdrawn: Withdrawn,
) {
  expect_plain_verdict(any_matrix(seed, size, 12, withdrawn))
}

test "nor a small one whose pivots are zero or negative" {
  for n in 0..3.pow(6) {
    [a, b, c, d, e, f] = List.filled_by(6, at => Integer.from_int(n / 3.pow(at) % 3 - 1)) else never
    expect_plain_verdict([[a, b, c], [b, d, e], [c, e, f]])
  }
}

test "nor one whose entry is zero for every prime that its diagonal calls for" {
  var multiple = Integer.from_int(1)
  for prime in moduli_for(0)[0].primes {
    multiple = multiple.mul(Integer.from_float(prime) else panic("it's finite"))
  }

  expect eliminate([[Integer.from_int(1), multiple], [multiple, Integer.from_int(1)]]) is none
}

test "a pivot that some of the primes divide isn't taken for zero" {
  primes = moduli_for(0)[0].primes.map(prime => Integer.from_float(prime) else panic("it's finite"))
  var pivot = Integer.from_int(1)
  for prime in primes[..each(1, lanes)] { pivot = pivot.mul(prime) }
  expect eliminate([[pivot]]) is none
}

test "residues solve a survey whose total weight is one of their primes" {
  // The weights come to 67,108.859, and the columns are a constant, x and x squared.
  rows = [(20_000_000, 1), (40_000_000, 2), (7_108_859, 5)]
  matrix = List.filled_by(3, i => List.filled_by(3, j => {
    Integer.from_int(rows.sum(((weight, x)) => weight * x.pow(i + j)))
  }))

  expect eliminate(matrix) == bareiss.eliminate(matrix)
}
