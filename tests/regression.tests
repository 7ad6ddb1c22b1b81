import ../exactfit { Totals, Variable }
import ./helpers/plain { Row }
import ./helpers/samples { sums_of, totals_of }

test "a line is fitted, with or without an intercept" {
  sums = sums_of([[0, 1], [1, 2], [2, 4]])
  fit = sums.regress("b", ["a"])
  expect fit.report(3) == "(intercept): 0.833\na: 1.500"
  expect fit.report(0, :down) == "(intercept): 0\na: 1"
  expect "{fit.residual_sum_of_squares}" == "1/6"
  expect sums.regress("b", ["a"], has_intercept: false).report(1) == "a: 2.0"
  expect sums.regress("b", []).report(2) == "(intercept): 2.33"
  expect "{sums.regress("b", [], has_intercept: false).residual_sum_of_squares}" == "21"
}

test "a fit of nothing has an empty report, and leaves the whole sum of squares" {
  sums = sums_of([[10, 1], [20, 3], [30, 2], [40, 5], [50, 4]])
  fit = sums.regress("b", [], has_intercept: false)
  expect fit.report(2) == ""
  expect "{fit.residual_sum_of_squares}" == "55"
}

test "an exact combination is dropped, and its relation is reported" {
  // c = 7 + a / 3 - b
  sums = sums_of([[0, 1, 6, 1], [3, 0, 8, 2], [6, 4, 5, 4], [9, 2, 8, 3]])
  fit = sums.regress("d", ["a", "b", "c"])
  expect fit.dropped.map(relation => "{relation}") == ["c = 7 + 1/3 * a - b"]
  expect fit.coefficient("c") is none
  expect fit.coefficient("b") is some(slope)
    and slope == sums.regress("d", ["a", "b"]).coefficient("b")
  expect sums.relations() == fit.dropped

  // The order says which to keep, and without an intercept there's no such relation.
  expect sums.regress("d", ["c", "b", "a"]).report(1).ends_with("dropped: a = -21 + 3 * c + 3 * b")
  expect sums.regress("d", ["a", "b", "c"], has_intercept: false).dropped.is_empty()
}

test "constant, zero and opposite variables have relations" {
  sums = sums_of([[0, 5, 1, -1, 3], [0, 5, 2, -2, 1], [0, 5, 4, -4, 8]])
  expect sums.relations().map(relation => "{relation}") == ["a = 0", "b = 5", "d = -c"]
  expect sums.regress("e", ["a"], has_intercept: false).report(0) == "dropped: a = 0"
}

test "a relation is in the variables' own units" {
  var totals = Totals.new([Variable { name: "km", places: 3 }, Variable { name: "m" }])
  for meters in [1500, 20, 7] { totals.add([meters, meters], 1) }
  expect "{totals.sums().relations()[0]}" == "m = 1000 * km"
}

test "one unit in one light row is enough to keep a variable" {
  top = Int.max_value()
  var totals = totals_of(3, [top, -top, 5].map(n => Row { values: [n, n, 1], weight: top }))
  totals.add([top, top - 1, 2], 1)
  expect totals.sums().regress("c", ["a", "b"]).report(2) == "(intercept): 1.00\na: 1.00\nb: -1.00"

  totals.withdraw([top, top - 1, 2], 1)
  expect totals.sums().regress("c", ["a", "b"]).report(0) == "(intercept): 1\na: 0\ndropped: b = a"
}

// NIST's Wampler1 is a polynomial of degree 5 whose coefficients are all 1.
test "an ill-conditioned polynomial is recovered exactly" {
  powers: List<Text> = ["x1", "x2", "x3", "x4", "x5"]
  var totals = Totals.new((powers + ["y"]).map(name => Variable { name }))
  for x in 0..=20 {
    values = List.filled_by(5, n => x.pow(n + 1))
    totals.add(values + [1 + values.sum()], 1)
  }

  fit = totals.sums().regress("y", powers)
  expect fit.terms.map(term => "{term.coefficient}") == ["1", "1", "1", "1", "1"]
  expect fit.intercept is some(intercept) and "{intercept}" == "1"
  expect "{fit.residual_sum_of_squares}" == "0"
}

test "a model that makes no sense is refused" {
  sums = sums_of([[0, 1], [1, 2]])
  expect sums.regress("z", ["a"]) fails :unknown_variable("z")
  expect sums.regress("b", ["a", "a"]) fails :repeated_variable("a")
  expect sums.regress("b", ["a", "b"]) fails :repeated_variable("b")
  expect totals_of(2, []).sums().regress("b", ["a"]) fails :no_rows
}

test "a mistaken withdrawal isn't reported as a relation" {
  var totals = totals_of(2, [Row { values: [1, 3], weight: 1 }, Row { values: [-1, 0], weight: 1 }])
  for b in [-9, 0, 9] { totals.add([0, b], 1) }
  totals.withdraw([1, 0], 1)
  totals.withdraw([-1, 0], 1)

  // That leaves a with no variance, and yet with a covariance.
  expect "{totals.sums().variance("a", :population)}" == "0"
  expect totals.sums().regress("b", ["a"]) fails :impossible_totals
  expect totals.sums().relations() fails :impossible_totals
}
