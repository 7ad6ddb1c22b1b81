// Standard deviations and correlations.

import ../exactfit { Divisor, Root, Sums, Totals, Variable }
import ./helpers/datasets { dataset_of, ratio_of }
import ./helpers/plain { Ratio, dot, ratio, without }
import ./helpers/refusals { refusal_of }
import ./helpers/samples { random_rows, rows_of, sums_of, totals_named, totals_of }

fn payroll() -> Totals {
  var totals = Totals.new([
    Variable { name: "staff" },
    Variable { name: "pay", places: 2 },
    Variable { name: "overtime", places: 1 },
  ])

  totals.add([2, 150000, 125], 3)
  totals.add([5, 410050, 40], 1)
  totals.add([9, 690000, 65], 2)
  totals
}

// The figure as it prints, or the words of the refusal.
fn deviation(sums: Sums, name: Str, divisor: Divisor, places: Size = 2) -> Text {
  root = sums.standard_deviation(name, divisor) catch problem { return "{problem}" }
  "{root.round(places)}"
}

fn correlation(sums: Sums, first: Str, second: Str, places: Size = 2) -> Text {
  root = sums.correlation(first, second) catch problem { return "{problem}" }
  "{root.round(places)}"
}

test "each divisor gives its own standard deviation, in the variable's units" {
  sums = payroll().sums()
  expect deviation(sums, "pay", :population) == "2420.53"
  expect deviation(sums, "pay", :frequency) == "2651.55"
  expect deviation(sums, "pay", :sample) == "2964.53"
  expect deviation(sums, "staff", :population, 0) == "3"
}

test "a correlation is the same in either order, and 1 for a variable with itself" {
  sums = payroll().sums()
  expect correlation(sums, "staff", "pay", 3) == "0.999"
  expect correlation(sums, "pay", "staff", 3) == "0.999"
  expect correlation(sums, "pay", "pay", 3) == "1.000"
}

test "a negative correlation rounds by the chosen rule, before and after saving" {
  sums = if each(false, true) { Totals.load(payroll().save()).sums() } else { payroll().sums() }
  expect correlation(sums, "staff", "overtime") == "-0.78"
  expect "{sums.correlation("staff", "overtime").round(2, :ceiling)}" == "-0.77"
}

test "a figure that's whole prints with all its places" {
  sums = totals_named(["x", "y", "z"], rows_of([[1, 10, 4], [3, 6, 1], [5, 2, 4]])).sums()
  expect deviation(sums, "x", :sample, 3) == "2.000"
  expect correlation(sums, "x", "y", 3) == "-1.000"
  expect correlation(sums, "x", "z", 3) == "0.000"
}

test "a variable that doesn't vary" {
  sums = totals_named(["x", "2027"], rows_of([[1, 1], [3, 1]])).sums()
  expect deviation(sums, "2027", :sample) == "0.00"
  expect correlation(sums, "x", "2027") == `the variable "2027" doesn't vary`
  expect correlation(sums, "2027", "zz") == "there's no variable named zz"
  expect sums.correlation("2027", each("x", "2027")) fails :constant_variable("2027")
}

test "a variable whose standard deviation prints as zero still has correlations" {
  var totals = Totals.new([Variable { name: "x", places: 4 }, Variable { name: "y" }])
  for values in [[1, 1], [2, 3], [4, 2]] { totals.add(values, 1) }
  sums = totals.sums()
  expect deviation(sums, "x", :sample) == "0.00"
  expect correlation(sums, "x", "y", 3) == "0.327"
  expect "{sums.correlation("x", "y").signed_square}" == "3/28"
}

test "weights that add up to 1" {
  sums = totals_named(["x", "y"], rows_of([[1, 2], [4, 1]], weight: 5), weight_places: 1).sums()
  expect deviation(sums, "x", :frequency) == "the variance's divisor leaves no degrees of freedom"
  expect deviation(sums, "x", :population) == "1.50"
  expect correlation(sums, "x", "y") == "-1.00"
}

test "no rows, one row, and one that was only withdrawn" {
  var totals = totals_named(["x", "y"], [])
  expect deviation(totals.sums(), "x", each(Divisor.all)) == "there are no rows"
  expect correlation(totals.sums(), "x", "y") == "there are no rows"

  one = totals_named(["x", "y"], rows_of([[1, 2]])).sums()
  expect deviation(one, "x", :population) == "0.00"
  expect correlation(one, "y", "x") == "the variable y doesn't vary"

  totals.withdraw([1, 2], 1)
  impossible = "no rows have these totals, so one was withdrawn without being added"
  expect deviation(totals.sums(), "x", :population) == impossible
  expect correlation(totals.sums(), "x", "y") == impossible
}

test "a standard deviation can be a tie" {
  expect deviation(sums_of([[0], [5]]), "a", :population, 0) == "2"
  expect deviation(sums_of([[0], [7]]), "a", :population, 0) == "4"

  widest = sums_of([[Int.min_value()], [Int.max_value()]]).standard_deviation("a", :population)
  expect "{widest.round(1)}" == "9223372036854775807.5"
  expect "{widest.round(0)}" == "9223372036854775808"
  expect "{widest.round(0, :half_down)}" == "9223372036854775807"
}

test "a correlation can be a tie" {
  sums = sums_of([[1, 1], [0, -1], [-1, 0]])
  expect correlation(sums, "a", "b") == "0.50"
  expect correlation(sums, "a", "b", 0) == "0"
  expect "{sums.correlation("a", "b").round(0, :half_up)}" == "1"
}

test "a correlation that only just misses 1 isn't taken for it" {
  top = Int.max_value()
  root = sums_of([[-top, -top], [0, 1], [top, top]]).correlation("a", "b")
  expect "{root.round(30, :down)}" == "0.{"9".repeat(30)}"
  expect "{root.round(30, :up)}" == "1.{"0".repeat(30)}"
}

test "a correlation doesn't depend on the places, however many there are" {
  places: Size = each(0, 9, 1 << 56)
  var totals = Totals.new([Variable { name: "a", places }, Variable { name: "b" }], places)
  for values in [[1, 1], [0, -1], [-1, 0]] { totals.add(values, 1) }
  expect correlation(totals.sums(), "a", "b") == "0.50"
}

test "only rows that have weight make a variable vary" {
  var totals = totals_named(["x", "y"], rows_of([[1, 2], [3, 2], [5, 7]]))
  totals.add([4, 9], 0)
  totals.withdraw([5, 7], 1)
  expect totals.sums().correlation("x", "y") fails :constant_variable("y")
}

fn signed_square(number: Ratio) -> Ratio { number.mul(Ratio { ..number, top: number.top.abs() }) }

// Checks each rule's figure by squaring it, so this takes no root of its own.
fn expect_to_be_root_of(root: Root, square: Ratio, places: Size) {
  expect ratio_of(root.signed_square) == square

  unit = ratio(1, places)
  low = root.round(places, :floor).units
  below = Ratio.of(low, unit.bottom)
  (middle, above) = (below.add(unit.div(ratio(2))), below.add(unit))
  expect square.sub(signed_square(below)).top.sign() >= 0
  expect square.sub(signed_square(above)).top.sign() < 0

  high = low.add_int(Int(square != signed_square(below)))
  (inner, outer) = if square.top.negative { (high, low) } else { (low, high) }
  even = if low.magnitude.is_odd() { high } else { low }
  expect root.round(places, :ceiling).units == high
  expect root.round(places, :down).units == inner
  expect root.round(places, :up).units == outer

  side = square.sub(signed_square(middle)).top.sign()
  nearest = if side < 0 { low } else { high }
  expect root.round(places, :half_down).units == if side == 0 { inner } else { nearest }
  expect root.round(places, :half_up).units == if side == 0 { outer } else { nearest }
  expect root.round(places, :half_even).units == if side == 0 { even } else { nearest }
}

type Count = Int where 0 <= it <= 12

test "a standard deviation is what two passes over the rows give" (
  seed: u64,
  count: Count,
  divisor: Divisor,
  places: u8,
) {
  dataset = dataset_of(seed, 1, random_rows(seed, 1, count))
  sums = dataset.sums
  if dataset.weights.is_empty() {
    expect sums.standard_deviation("a", divisor) fails :no_rows
    return
  }

  variance = dataset.covariance(0, 0, divisor) else {
    expect sums.standard_deviation("a", divisor) fails :too_few_rows
    return
  }

  expect_to_be_root_of(sums.standard_deviation("a", divisor), variance, places)
}

test "a correlation is what two passes over the rows give" (seed: u64, count: Count, places: u8) {
  dataset = dataset_of(seed, 2, random_rows(seed, 2, count))
  (sums, weights) = (dataset.sums, dataset.weights)
  if weights.is_empty() {
    expect sums.correlation("a", "b") fails :no_rows
    return
  }

  centered = dataset.columns.map(column => without(weights, dataset.ones, column))
  spreads = centered.map(column => dot(weights, column, column))
  if spreads.find(ratio(0)) is some(index) {
    expect refusal_of(() => sums.correlation("a", "b")) == :constant_variable(samples.names[index])
    return
  }

  square = signed_square(dot(weights, centered[0], centered[1])).div(spreads[0].mul(spreads[1]))
  expect_to_be_root_of(sums.correlation("a", "b"), square, places)
  expect sums.correlation("b", "a") == sums.correlation("a", "b")
}

type Small = Int where -1 <= it <= 2

// A negative weight withdraws its row, which may never have been added.
fn sums_after(changes: [(Small, Small, Small)]) -> Sums {
  var totals = totals_of(2, [])
  for (a, b, weight) in changes.first_items(5) {
    if weight < 0 { totals.withdraw([a, b], -weight) } else { totals.add([a, b], weight) }
  }

  totals.sums()
}

test "a standard deviation is refused just as its variance is" (
  changes: List<(Small, Small, Small)>,
) {
  (sums, name, divisor) = (sums_after(changes), each("a", "zz"), each(Divisor.all))
  expect refusal_of(() => sums.standard_deviation(name, divisor))
    == refusal_of(() => sums.variance(name, divisor))
}

test "a correlation is refused as its covariance is, or else for the first constant variable" (
  changes: List<(Small, Small, Small)>,
) {
  sums = sums_after(changes)
  names: List<Text> = [each("a", "b", "yy"), each("a", "b", "zz")]
  var expected = refusal_of(() => sums.covariance(names[0], names[1], :population))
  for name in names {
    if expected is none and sums.variance(name, :population).numerator.is_zero() {
      expected = :constant_variable(name)
    }
  }

  expect refusal_of(() => sums.correlation(names[0], names[1])) == expected
}

test "a mistaken withdrawal can't publish a correlation beyond 1" {
  var totals = totals_named(["x", "y"], rows_of([[-3, -3], [0, 0], [0, 0], [3, 3]]))
  totals.withdraw([1, -1], 1)
  sums = totals.sums()
  expect deviation(sums, each("x", "y"), :population) == "2.36"
  expect sums.correlation("x", "y") fails :impossible_totals
}
