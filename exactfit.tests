import big { Integer }
import parallel
import ./tests/helpers/edges { edges }
import ./tests/helpers/plain { Row, sum_of_products }
import ./tests/helpers/samples { names, random_rows, survey_rows, totals_of }
import ./tests/helpers/walks { Step, walk }

// Enough for a few blocks.
type Count = Int where 0 <= it <= 600

fn expect_sums_of(rows: [Row], width: Size, found: Sums) {
  expect found.rows == rows.count(row => row.weight > 0)
  expect "{found.weight()}" == "{sum_of_products(rows, 0, 0)}"
  for a, first in names[..width] {
    expect "{found.sum(first)}" == "{sum_of_products(rows, 0, a + 1)}"
    for b, second in names[..width] {
      expect "{found.sum_of_products(first, second)}" == "{sum_of_products(rows, a + 1, b + 1)}"
    }
  }
}

test "every total is the exact sum over the rows" (seed: u64, count: Count) {
  rows = random_rows(seed, 3, count)
  expect_sums_of(rows, 3, totals_of(3, rows).sums())
}

test "totals are exact on each side of a block's end" {
  row = Row { values: [Int.min_value(), Int.max_value()], weight: Int.max_value() }
  rows = List.filled(each(0, 1, 255, 256, 257, 512), row)
  expect_sums_of(rows, 2, totals_of(2, rows).sums())
}

test "totals are in the variables' own units" {
  var totals = Totals.new([Variable { name: "pay", places: 2 }, Variable { name: "staff" }], 1)
  totals.add([1250, 3], 15)
  totals.add([-1, 4], 20)
  found = totals.sums()
  expect "{found.weight().round(1)}" == "3.5"
  expect "{found.sum("pay").round(2)}" == "18.73"
  expect "{found.sum_of_products("staff", "pay").round(2)}" == "56.17"
  expect "{found.sum_of_products("pay", "pay").round(4)}" == "234.3752"
  expect found.sum("Pay") fails :unknown_variable("Pay")
}

test "totals tell their variables and their weights' places" {
  variables = [Variable { name: "pay", places: 2 }, Variable { name: "staff" }]
  totals = Totals.new(variables, 1)
  expect totals.variables() == variables
  expect totals.weight_places() == 1
}

test "adding rows and withdrawing them restores every total" (seed: u64, kept: Count, gone: Count) {
  var totals = totals_of(3, random_rows(seed, 3, kept))
  before = totals.sums()
  extra = random_rows(seed +% 1, 3, gone)
  for row in extra { totals.add(row.values, row.weight) }
  for row in reverse extra { totals.withdraw(row.values, row.weight) }
  expect totals.sums() == before
}

test "an outlier leaves no trace, even if its block was already added" {
  var totals = totals_of(2, random_rows(1, 2, each(3, 254, 255)))
  before = totals.sums()
  for value in edges {
    totals.add([value, 1], Int.max_value())
    expect totals.sums() != before
    totals.withdraw([value, 1], Int.max_value())
    expect totals.sums() == before
  }
}

test "a row of weight 0 counts for nothing" {
  expect totals_of(1, [Row { values: [7], weight: 0 }]).sums() == totals_of(1, []).sums()
}

test "a bad row is refused, and changes nothing" {
  var totals = totals_of(2, random_rows(2, 2, 5))
  before = totals.sums()
  expect totals.add([1], 1) fails :wrong_width(2)
  expect totals.withdraw([1, 2, 3], 1) fails :wrong_width(2)
  expect totals.add([1, 2], -1) fails :negative_weight
  expect totals.withdraw([1, 2], Int.min_value()) fails :negative_weight
  expect totals.sums() == before
}

test "two variables can't share a name" {
  twins = [Variable { name: "a" }, Variable { name: "a", places: 1 }]
  expect Totals.new(twins) fails :repeated_variable("a")
}

test "merged batches give the totals of a single pass" (seed: u64, count: Count, cut: Count) {
  rows = random_rows(seed, 3, count)
  batches = parallel.map(rows.chunks(max(cut, 40)).list(), batch => totals_of(3, batch))
  var forward = totals_of(3, []), backward = totals_of(3, [])
  for batch in batches { forward.merge(batch) }
  for batch in reverse batches { backward.merge(batch) }
  expect forward.sums() == totals_of(3, rows).sums()
  expect backward.sums() == forward.sums()
}

test "a batch of corrections can be merged with the rows that it corrects" {
  var corrections = totals_of(1, [])
  corrections.correct([900], 2, [90], 3)
  corrections.withdraw([5], 1)
  expect corrections.sums().rows == -1

  corrections.merge(totals_of(1, [
    Row { values: [900], weight: 2 },
    Row { values: [5], weight: 1 },
  ]))
  expect corrections.sums() == totals_of(1, [Row { values: [90], weight: 3 }]).sums()
}

test "a correction that's refused leaves the old row in place" {
  var totals = totals_of(1, [Row { values: [900], weight: 2 }])
  before = totals.sums()
  expect totals.correct([900], 2, [90, 1], 2) fails :wrong_width(1)
  expect totals.correct([900], 2, [90], -2) fails :negative_weight
  expect totals.correct([900], -2, [90], 2) fails :negative_weight
  expect totals.sums() == before
}

test "batches whose numbers mean different things aren't merged" {
  (a, b) = (Variable { name: "a" }, Variable { name: "b" })
  var totals = Totals.new([a, b])
  expect totals.merge(Totals.new([a])) fails :different_layout
  expect totals.merge(Totals.new([b, a])) fails :different_layout
  expect totals.merge(Totals.new([a, Variable { name: "b", places: 1 }])) fails :different_layout
  expect totals.merge(Totals.new([a, b], 1)) fails :different_layout
}

test "totals stay exact up to the most rows that they take" {
  value = each(Int.max_value(), Int.min_value())
  one = totals_of(1, [Row { values: [value], weight: Int.max_value() }])
  var totals = totals_of(1, [])
  for _ in 0..63 {
    totals.merge(copy totals)
    totals.merge(one)
  }

  full = totals.sums()
  expect full.rows == Int.max_value()
  squares = Integer.from_int(Int.max_value()).pow(2).mul_int(value).mul_int(value)
  expect full.sum_of_products("a", "a").numerator == squares

  expect totals.add([1], 1) fails :too_many_changes
  expect totals.merge(one) fails :too_many_changes
  expect totals.sums() == full
}

type Steps = List<Step> where it.size <= 28

fn expect_mix_is_exact(width: Size, steps: Steps, fresh_rows: fn(u64) -> List<Row>) {
  (totals, model) = walk(width, steps, fresh_rows, handed => copy handed)
  expect_sums_of(model, width, totals.sums())
}

test "any mix of changes gives the totals of the rows that remain" (seed: u64, steps: Steps) {
  expect_mix_is_exact(2, steps, index => random_rows(seed +% index, 2, 256))
}

test "so it does for a survey's rows, which take both paths" (seed: u64, steps: Steps) {
  expect_mix_is_exact(names.size, steps, index => survey_rows(seed +% index, 256))
}

test "narrow totals stay exact up to the most rows that they take" {
  rows = survey_rows(each(u64(1), 2, 3), 127)
  var totals = totals_of(names.size, rows)
  for _ in 0..56 { totals.merge(copy totals) }
  full = totals.sums()
  for a, first in names {
    for b, second in names {
      expect full.sum_of_products(first, second).numerator
        == sum_of_products(rows, a + 1, b + 1).shl(56)
    }
  }
}

test "batches that are each as heavy as the floats allow are merged exactly" {
  // The first variable is a flag. Once these weights are split, its sums with the others are odd
  // multiples of their unit, and three batches' worth would need 54 bits.
  values = [1] + List.filled_by(5, index => (1 << 29) - 1 - 2 * index)
  rows = List.filled(127, Row { values, weight: (1 << 27) - 2049 })
    + [Row { values, weight: (1 << 27) - 1 }]
  batch = totals_of(6, rows)
  var totals = copy batch
  for times in 2..=5 {
    totals.merge(batch)
    expect_sums_of(rows.repeat(times), 6, totals.sums())
  }
}

test "batches whose columns are of the same kinds in another order are merged exactly" (seed: u64) {
  rows = survey_rows(seed, 100)
  mirrored = rows.map(row => Row { ..row, values: row.values.reversed() })
  var totals = totals_of(names.size, rows)
  totals.merge(totals_of(names.size, mirrored))
  expect_sums_of(rows + mirrored, names.size, totals.sums())
}
