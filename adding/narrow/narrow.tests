import big { Integer }
import random
import ../../tests/helpers/plain { Row, sum_of_products }
import ./tiles { max_strips, value_bits, weight_bits }

fn products_of(width: Size, batches: [[Row]]) -> List<Integer> {
  var products = Products.new(width + 1), all = Narrow.new(width)
  for rows in batches {
    var batch = Narrow.new(width)
    for row in rows { expect batch.push(row.values, row.weight, edit products) }
    all.merge(batch, edit products)
  }

  _ = all.finish(edit products)
  products.carried()
}

fn plain_products(width: Size, rows: [Row]) -> List<Integer> {
  var totals = List<Integer>()
  for a in 0..=width {
    for b in 0..=a { totals.push(sum_of_products(rows, a, b)) }
  }

  totals
}

// Half of the numbers are at an end of their range.
fn any_number(edit rng: random.Rng, bits: Size) -> Int {
  match rng.below(4) {
    0 => (1 << bits) - 1
    1 => -(1 << bits)
    else => Int.wrap(rng.next()) >> (63 - bits)
  }
}

// Now and then a column or the weights change their size, so that the plan has to as well.
fn drifting_rows(seed: u64, width: Size, count: Size) -> List<Row> {
  var rng = random.new(seed), bits_in_weights = rng.between(1, weight_bits)
  var bits = List.filled_by(width, _ => rng.below(value_bits + 1))
  List.filled_by(count, _ => {
    if rng.below(100) == 0 { bits_in_weights = rng.between(1, weight_bits) }
    if width > 0 and rng.below(30) == 0 { bits[rng.below(width)] = rng.below(value_bits + 1) }
    Row {
      values: bits.map(each => any_number(edit rng, each)),
      weight: max(any_number(edit rng, bits_in_weights), 1 - (1 << bits_in_weights)),
    }
  })
}

type Width = Int where 0 <= it <= 36
type Count = Int where 0 <= it <= 200

test "totals are exact as the columns change" (seed: u64, width: Width, count: Count, cut: Count) {
  rows = drifting_rows(seed, width, count)
  at = min(cut, count)
  expect products_of(width, [rows[..at], rows[at..]]) == plain_products(width, rows)
}

// Two columns in three are flags, which are each set in `percent` of the rows. Rarely, one gets a
// value that ends its time as a flag.
fn flagged_rows(seed: u64, width: Size, count: Size, percent: Int) -> List<Row> {
  var rng = random.new(seed), rows = drifting_rows(seed, width, count)
  for column in 0..width {
    if rng.below(3) == 0 { continue }
    for edit row in rows {
      row.values[column] = if rng.below(2000) == 0 {
        rng.between(-2, 2)
      } else {
        Int(rng.below(100) < percent)
      }
    }
  }

  rows
}

type Percent = Int where 0 <= it <= 40

test "flags are exact, however many are set" (
  seed: u64,
  width: Width,
  count: Count,
  percent: Percent,
) {
  rows = flagged_rows(seed, width, count, percent)
  expect products_of(width, [rows]) == plain_products(width, rows)
}

test "batches with the same plan are merged exactly" (seed: u64, width: Width) {
  rows = flagged_rows(seed, width, strip_rows + 40, 10)
  expected = plain_products(width, rows).map(total => total.mul_int(4))
  expect products_of(width, List.filled(4, rows[..])) == expected
}

test "flags are exact across several masks" {
  width = each(63, 64, 130)
  rows = flagged_rows(1, width, strip_rows + 5, each(8, 100))
  expect products_of(width, [rows]) == plain_products(width, rows)
}

test "the running sums are carried before they could lose a bit" {
  // The light weights run out of strips, and the heavy ones out of weight. Each is the worst for
  // some way of cutting a weight in two.
  top = 1 << weight_bits
  weight = each(1, -1) * each(1, 1023, 2047, top - 2048, top - 512, top - 1)
  count = if weight.abs() < 2048 { 2 * strip_rows * (max_strips + 1) } else { 1000 }
  row = Row { values: [-(1 << value_bits), (1 << value_bits) - 1, 2, 1], weight }
  expected = plain_products(4, [row]).map(total => total.mul_int(count))
  rows = List.filled(count, row)
  expect products_of(4, [rows]) == expected
  expect products_of(4, rows.chunks(3 * strip_rows + 33).list()) == expected
}

test "outliers are exact, alone and together" (seed: u64, count: Count) {
  var rng = random.new(seed), rows = drifting_rows(seed, 25, count)
  for edit row in rows {
    for _ in 0..rng.below(4) {
      bits = rng.between(value_bits, 62 - row.weight.abs().bit_width())
      row.values[rng.below(25)] = any_number(edit rng, bits)
    }
  }

  expect products_of(25, [rows]) == plain_products(25, rows)
}

test "an outlier is found wherever it is" {
  width = each(8, vector_cells, 37)
  var rows = List<Row>()
  for at in 0..width {
    for value in [1 << value_bits, -(1 << value_bits) - 1, 1 << 32, Int.min_value()] {
      rows.push(Row {
        values: List.filled_by(width, i => if i == at { value } else { i }),
        weight: 1,
      })
    }
  }

  expect products_of(width, [rows]) == plain_products(width, rows)
}

test "a row that isn't narrow is turned down, and adds nothing" {
  var products = Products.new(17), narrow = Narrow.new(16)
  ones = List.filled(16, 1)
  expect not narrow.push(ones, 1 << weight_bits, edit products)
  expect not narrow.push(ones, -(1 << weight_bits), edit products)
  expect not narrow.push(ones[..13] + List.filled(3, 1 << value_bits), 1, edit products)
  expect not narrow.push(ones[..14] + [1 << 40, 1 << 62], 2, edit products)
  expect not narrow.push(ones[..15] + [Int.min_value()], -1, edit products)

  _ = narrow.finish(edit products)
  expect products.carried().all(total => total.is_zero())
}
