import ../exactfit { Divisor, Totals, Variable }
import ./helpers/datasets { dataset_of, ratio_of }
import ./helpers/plain { Row, dot }
import ./helpers/samples { random_rows, rows_of, sums_of, totals_of }

test "each divisor gives its own variance" {
  sums = totals_of(1, [Row { values: [1], weight: 1 }, Row { values: [5], weight: 3 }]).sums()
  expect "{sums.mean("a")}" == "4"
  expect "{sums.variance("a", :population)}" == "3"
  expect "{sums.variance("a", :frequency)}" == "4"
  expect "{sums.variance("a", :sample)}" == "6"
}

test "a small spread about a huge mean isn't lost" {
  top = Int.max_value()
  sums = sums_of([[top, -top], [top - 1, 1 - top], [top - 2, 2 - top]])
  expect "{sums.mean("a").round(1)}" == "9223372036854775806.0"
  expect "{sums.variance("a", :sample)}" == "1"
  expect "{sums.covariance("a", "b", :population).round(5)}" == "-0.66667"
}

type Count = Int where 0 <= it <= 12

test "a covariance is what two passes over the rows give" (
  seed: u64,
  count: Count,
  divisor: Divisor,
) {
  dataset = dataset_of(seed, 2, random_rows(seed, 2, count))
  (sums, weights, ones) = (dataset.sums, dataset.weights, dataset.ones)
  if weights.is_empty() {
    expect sums.covariance("a", "b", divisor) fails :no_rows
    return
  }

  weight = dot(weights, ones, ones)
  expect ratio_of(sums.mean("b")) == dot(weights, ones, dataset.columns[1]).div(weight)

  covariance = dataset.covariance(0, 1, divisor) else {
    expect sums.covariance("a", "b", divisor) fails :too_few_rows
    return
  }

  expect ratio_of(sums.variance("a", divisor)) == dataset.covariance(0, 0, divisor)
  expect ratio_of(sums.covariance("b", "a", divisor)) == covariance
}

test "a variance needs enough rows" {
  var totals = Totals.new([Variable { name: "a" }], 1)
  expect totals.sums().mean("a") fails :no_rows
  totals.add([3], 4)
  expect "{totals.sums().variance("a", :population)}" == "0"
  expect totals.sums().variance("a", :sample) fails :too_few_rows
  totals.add([5], 6)
  expect totals.sums().variance("a", :frequency) fails :too_few_rows
}

// Adds some values, and withdraws one that may not be among them.
fn variance_without(values: List<Int>, withdrawn: Int, weight: Int) -> Text {
  var totals = totals_of(1, values.map(value => Row { values: [value], weight: 2 }))
  totals.withdraw([withdrawn], weight)
  "{totals.sums().variance("a", :population)}"
}

test "totals that no rows could have aren't published" {
  expect variance_without([1, 2, 3], 3, 2) == "1/4"
  expect variance_without([], 1, 2) fails :impossible_totals
  expect variance_without([1], 2, 2) fails :impossible_totals
  expect variance_without([1, 2, 3], 30, 2) fails :impossible_totals

  // Two rows would have to weigh one unit between them.
  expect variance_without([1, 1, 1], 1, 5) fails :impossible_totals

  // One row would have to differ from itself.
  expect variance_without([1, 3], 2, 2) fails :impossible_totals
}

test "a withdrawal takes away a whole row, so a weight is changed by correcting it" {
  var corrected = totals_of(1, rows_of([[10], [20], [30], [40]], weight: 3))
  var withdrawn = copy corrected
  corrected.correct([10], 3, [10], 2)
  expect corrected.sums().rows == 4
  expect "{corrected.sums().variance("a", :sample)}" == "18400/121"

  withdrawn.withdraw([10], 1)
  expect withdrawn.sums().rows == 3
  expect "{withdrawn.sums().variance("a", :sample)}" == "20700/121"
}

test "a correction is applied every time that it's sent" {
  var totals = totals_of(1, rows_of([[10], [20], [30], [40], [50]]))
  totals.correct([30], 1, [35], 1)
  expect "{totals.sums().mean("a")}" == "31"

  totals.correct([30], 1, [35], 1)
  sums = totals.sums()
  expect "{sums.mean("a")}" == "32"
  expect sums.rows == 5 and "{sums.weight()}" == "5"
}
