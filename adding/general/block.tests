import random
import ../../tests/helpers/edges { edges }
import ../../tests/helpers/plain { Row, sum_of_products }
import ../products { pair_index }

// Runs rows through one block and its scratch space, and compares every total with the plain sum.
fn expect_exact_totals(variables: Size, rows: [Row]) {
  var block = Block.new(variables), products = Products.new(variables + 1)
  for row in rows { block.push(row.values, row.weight, edit products) }
  block.add_to(edit products)

  totals = products.carried()
  for a in 0..=variables {
    for b in 0..=a {
      expect totals[pair_index(a, b)] == sum_of_products(rows, a, b)
    }
  }
}

test "a full block of the largest digits doesn't overflow" {
  weight = each(edges)
  values: List<Int> = [-(1 << 27), (1 << 27) - 1, -(1 << 54), Int.max_value(), Int.min_value()]
  expect_exact_totals(5, List.filled(block_rows, Row { values, weight }))
}

test "a block with no variables totals its weights" {
  expect_exact_totals(0, [Row { values: [], weight: 3 }, Row { values: [], weight: -5 }])
}

type Variables = Int where 0 <= it <= 7
type Rows = Int where 0 <= it <= 600

test "totals are exact as the columns' widths change from block to block" (
  seed: u64,
  variables: Variables,
  count: Rows,
) {
  var rng = random.new(seed), shifts = List<Int>(), rows = List<Row>()
  for index in 0..count {
    if index % block_rows == 0 { shifts = List.filled_by(variables + 1, _ => rng.below(64)) }
    numbers = shifts.map(shift => Int.wrap(rng.next()) >> shift)
    rows.push(Row { values: numbers[1..], weight: numbers[0] })
  }

  expect_exact_totals(variables, rows)
}
