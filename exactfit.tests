import ./edges { edges }
import ./plain { Row, sum_of_products }
import ./samples { names, random_rows, totals_of }

// Enough for a few blocks.
type Count = Int where 0 <= it <= 600

fn expect_sums_of(rows: [Row], width: Size, found: Sums) {
  expect found.rows == rows.count(row => row.weight > 0)
  expect "{found.weight()}" == "{sum_of_products(rows, 0, 0)}"
  for a, first in names[..width] {
    expect "{found.sum(first)}" == "{sum_of_products(rows, 0, a + 1)}"
    for b, second in names[..width] {
      expect "{found.sum_of_products(first, second)}" == "{sum_of_products(rows, a + 1, b + 1)}"
    }
  }
}

test "every total is the exact sum over the rows" (seed: u64, count: Count) {
  rows = random_rows(seed, 3, count)
  expect_sums_of(rows, 3, totals_of(3, rows).sums())
}

test "totals are exact on each side of a block's end" {
  row = Row { values: [Int.min_value(), Int.max_value()], weight: Int.max_value() }
  rows = List.filled(each(0, 1, 255, 256, 257, 512), row)
  expect_sums_of(rows, 2, totals_of(2, rows).sums())
}

test "totals are in the variables' own units" {
  var totals = Totals.new([Variable { name: "pay", places: 2 }, Variable { name: "staff" }], 1)
  totals.add([1250, 3], 15)
  totals.add([-1, 4], 20)
  found = totals.sums()
  expect "{found.weight().round(1)}" == "3.5"
  expect "{found.sum("pay").round(2)}" == "18.73"
  expect "{found.sum_of_products("staff", "pay").round(2)}" == "56.17"
  expect "{found.sum_of_products("pay", "pay").round(4)}" == "234.3752"
  expect found.sum("Pay") fails :unknown_variable("Pay")
}

test "adding rows and withdrawing them restores every total" (seed: u64, kept: Count, gone: Count) {
  var totals = totals_of(3, random_rows(seed, 3, kept))
  before = totals.sums()
  extra = random_rows(seed +% 1, 3, gone)
  for row in extra { totals.add(row.values, row.weight) }
  for row in reverse extra { totals.withdraw(row.values, row.weight) }
  expect totals.sums() == before
}

test "an outlier leaves no trace, even if its block was already added" {
  var totals = totals_of(2, random_rows(1, 2, each(3, 254, 255)))
  before = totals.sums()
  for value in edges {
    totals.add([value, 1], Int.max_value())
    expect totals.sums() != before
    totals.withdraw([value, 1], Int.max_value())
    expect totals.sums() == before
  }
}

test "a row of weight 0 counts for nothing" {
  expect totals_of(1, [Row { values: [7], weight: 0 }]).sums() == totals_of(1, []).sums()
}

test "a bad row is refused, and changes nothing" {
  var totals = totals_of(2, random_rows(2, 2, 5))
  before = totals.sums()
  expect totals.add([1], 1) fails :wrong_width(2)
  expect totals.withdraw([1, 2, 3], 1) fails :wrong_width(2)
  expect totals.add([1, 2], -1) fails :negative_weight
  expect totals.withdraw([1, 2], Int.min_value()) fails :negative_weight
  expect totals.sums() == before
}

test "two variables can't share a name" {
  twins = [Variable { name: "a" }, Variable { name: "a", places: 1 }]
  expect Totals.new(twins) fails :repeated_variable("a")
}
