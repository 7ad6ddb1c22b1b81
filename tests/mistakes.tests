// What a caller's mistakes do to the totals.

import ../exactfit { Totals }
import ./helpers/samples { rows_of, totals_of }

fn five_rows() -> Totals {
  totals_of(2, rows_of([[10, 1], [20, 3], [30, 2], [40, 5], [50, 4]]))
}

test "an impossible total stops only the statistics that use it" {
  var totals = five_rows()
  totals.withdraw([300, 2], 1)
  sums = totals.sums()
  expect sums.mean("a") fails :impossible_totals
  expect sums.correlation("a", "b") fails :impossible_totals
  expect "{sums.mean("b")}" == "13/4"

  expect sums.rows == 4
  expect "{sums.sum("a")}" == "-150"
  expect "{sums.sum_of_products("a", "a")}" == "-84500"
}

test "a batch that's merged twice counts twice, although the coefficients don't show it" {
  var totals = five_rows()
  once = totals.sums()
  totals.merge(copy totals)
  twice = totals.sums()
  expect "{once.standard_deviation("a", :sample).round(2)}" == "15.81"
  expect "{twice.standard_deviation("a", :sample).round(2)}" == "14.91"
  expect twice.rows == 10

  (sums, squares) = each((once, "18/5"), (twice, "36/5"))
  fit = sums.regress("b", ["a"])
  expect fit.intercept is some(intercept) and "{intercept}" == "3/5"
  expect fit.coefficient("a") is some(slope) and "{slope}" == "2/25"
  expect "{fit.residual_sum_of_squares}" == squares
}

test "a correction with two bad rows is refused for its old one" {
  var totals = five_rows()
  before = totals.save()
  expect totals.correct([10, 1], -1, [10], 1) fails :negative_weight
  expect totals.correct([10, 1], 1, [10], -1) fails :wrong_width(2)
  expect totals.save() == before
}

test "loaded totals aren't merged with those whose weights have other places" {
  text = totals_of(2, rows_of([[1, 2]], weight: 10), weight_places: 1).save()
  var totals = totals_of(2, [])
  expect totals.merge(Totals.load(text)) fails :different_layout
  expect totals.sums().rows == 0
}
