// The rules that compare several calls, or follow a result back to the rows. Nothing imports this,
// and `stet prove` proves it.

import ./common/model { exact_total, value_at }
import ./exactfit { Change, Divisor, Fraction, Pair, Problem, Root, Sums, Totals }
import ./solving/projection { Matrix, is_matrix_of }
import ./statistics/root { equal_roots_round_alike, signed_square_of }
import ./sums { equal_by_totals }

// The two are equal, and so give the same digits for every figure, unless the floats were inexact.
spec fn agree(a: Sums, b: Sums) -> Bool {
  if a.were_floats_exact and b.were_floats_exact { a == b }
}

// They have the same variables and places, and the same texts were loaded into them, if any were.
spec fn start_alike(a: Totals, b: Totals) -> Bool {
  a.variables() == b.variables()
    and a.weight_places() == b.weight_places()
    and is_permutation(a.openings, b.openings)
}

// Adding a row and then withdrawing it restores every total.
pub fn withdrawing_restores(take totals: Totals, values: [Int], weight: Int) -> (Sums, Sums)
    fails Problem {
  claim if succeeds { agree(result.0, result.1) }

  before = totals.sums()
  totals.add(values, weight)
  totals.withdraw(values, weight)
  after = totals.sums()
  proof equal_by_totals(before, after)
  (before, after)
}

// So it does if other changes come between the two, or they're in different batches.
pub fn a_withdrawn_row_leaves_no_trace(
  revised: Totals,
  plain: Totals,
  values: [Int],
  weight: Int,
) -> (Sums, Sums) {
  spec with_row = plain.history + [Change { values, weight }, Change { values, weight: -weight }]

  claim if start_alike(revised, plain) and is_permutation(revised.history, with_row) {
    agree(result.0, result.1)
  }

  both = (revised.sums(), plain.sums())
  proof equal_by_totals(both.0, both.1)
  both
}

// The same changes give the same sums, however they were ordered, batched and merged.
pub fn batching_is_ignored(merged: Totals, single: Totals) -> (Sums, Sums) {
  claim if start_alike(merged, single) and is_permutation(merged.history, single.history) {
    agree(result.0, result.1)
  }

  both = (merged.sums(), single.sums())
  proof equal_by_totals(both.0, both.1)
  both
}

// Any text that loads saves again as exactly that text.
pub fn a_loaded_text_saves_again(text: Str) -> Text fails Problem {
  claim if succeeds { result == text }

  Totals.load(text).save()
}

// The same changes give the same text, however they were ordered, batched and merged.
pub proof fn the_text_ignores_batching(merged: Totals, single: Totals) {
  require start_alike(merged, single), is_permutation(merged.history, single.history)
  claim merged.exact_text() == single.exact_text()

  exactfit.content_is_all_it_holds(merged, single)
}

// The text of any totals loads. Whatever changes the totals could still have taken, the loaded ones
// take too, and the two then hold the same.
pub fn a_break_loses_nothing(take totals: Totals, text: Str, later: Totals) -> (Totals, Totals)?
    fails Problem {
  claim if text == (old totals).exact_text() {
    succeeds and if result is some((unbroken, broken)) { broken.holds_same_as(unbroken) }
  }

  totals.merge(later) catch _ { return none }
  var loaded = Totals.load(text)
  loaded.merge(later)
  (totals, loaded)
}

// So no figure and no later text shows that there was a break.
pub fn only_what_is_held_shows(a: Totals, b: Totals) -> (Sums, Sums) {
  claim if a.holds_same_as(b) {
    agree(result.0, result.1) and a.exact_text() == b.exact_text()
  }

  both = (a.sums(), b.sums())
  proof equal_by_totals(both.0, both.1)
  proof exactfit.content_is_all_it_holds(a, b)
  both
}

// This is what `Totals.sums` claims, if the floats were exact and nothing was loaded.
spec fn has_totals_of(sums: Sums, rows: [Change]) -> Bool {
  every pair: Pair { sums.units(pair) == exact_total(rows, pair) }
}

// The weighted sum of products about two centers, where every value is first multiplied by `scale`.
spec fn sum_about(rows: [Change], a: Int, b: Int, scale: Int, a_center: Int, b_center: Int) -> Int {
  rows.sum(
    row => row.weight * (scale * value_at(row.values, a) - a_center)
      * (scale * value_at(row.values, b) - b_center)
  )
}

// A covariance is what two passes over the rows give: one for the means, and one for the products
// about them. The values are multiplied by the total weight here, so that the means are whole.
pub proof fn a_covariance_is_about_the_means(
  sums: Sums,
  rows: [Change],
  found: Fraction,
  a: Size,
  b: Size,
  divisor: Divisor,
) {
  spec weight = sums.units_of(0, 0)
  spec about_means = sum_about(rows, a, b, weight, sums.units_of(0, a), sums.units_of(0, b))
  spec by = sums.divisor_units(divisor)

  require has_totals_of(sums, rows), weight > 0, sums.is_covariance(found, a, b, divisor)

  claim found.is_ratio(about_means * by.1, weight * weight * by.0 * sums.scale(a) * sums.scale(b))

  sum_about_expands(rows, a, b, weight, sums.units_of(0, a), sums.units_of(0, b))
  prove about_means
    == weight * (weight * sums.units_of(a, b) - sums.units_of(0, a) * sums.units_of(0, b))
}

// A correlation is the covariance over the product of the standard deviations, with any divisor.
// Both sides are squared here, and keep their signs.
pub proof fn a_correlation_is_of_the_covariances(
  sums: Sums,
  found: Root,
  covariance: Fraction,
  variances: (Fraction, Fraction),
  a: Size,
  b: Size,
  divisor: Divisor,
) {
  spec tops = variances.0.numerator.value() * variances.1.numerator.value()
  spec bottoms = variances.0.denominator.value() * variances.1.denominator.value()

  require sums.is_correlation(found, a, b), sums.is_covariance(covariance, a, b, divisor)
  require sums.is_covariance(variances.0, a, a, divisor),
    sums.is_covariance(variances.1, b, b, divisor)
  require sums.rows > 0

  claim found.signed_square.is_ratio(
    signed_square_of(covariance.numerator.value()) * bottoms,
    signed_square_of(covariance.denominator.value()) * tops,
  )

  spec by = sums.divisor_units(divisor)
  spec common = sums.units_of(0, 0) * by.0
  spec joint = sums.centered_of(a, b) * by.1
  spec first = sums.centered_of(a, a) * by.1
  spec second = sums.centered_of(b, b) * by.1
  spec whole = common * sums.scale(a) * sums.scale(b)
  prove by.1 > 0
  prove signed_square_of(joint) == signed_square_of(sums.centered_of(a, b)) * by.1 * by.1
  prove found.signed_square.is_ratio(signed_square_of(joint), first * second)
  ratios_multiply(
    variances,
    (first, second),
    (common * sums.scale(a) * sums.scale(a), common * sums.scale(b) * sums.scale(b)),
    whole * whole,
  )
  divisors_cancel(found.signed_square, covariance, tops, bottoms, joint, first * second, whole)
}

proof fn ratios_multiply(
  found: (Fraction, Fraction),
  tops: (Int, Int),
  bottoms: (Int, Int),
  bottom: Int,
) {
  require found.0.is_ratio(tops.0, bottoms.0), found.1.is_ratio(tops.1, bottoms.1)
  require bottom == bottoms.0 * bottoms.1
  claim found.0.numerator.value() * found.1.numerator.value() * bottom
    == tops.0 * tops.1 * (found.0.denominator.value() * found.1.denominator.value())
}

proof fn divisors_cancel(
  square: Fraction,
  covariance: Fraction,
  tops: Int,
  bottoms: Int,
  joint: Int,
  spreads: Int,
  whole: Int,
) {
  spec top = signed_square_of(covariance.numerator.value())
  spec bottom = signed_square_of(covariance.denominator.value())

  require square.is_ratio(signed_square_of(joint), spreads), covariance.is_ratio(joint, whole)
  require tops * (whole * whole) == spreads * bottoms, bottoms > 0

  claim square.is_ratio(top * bottoms, bottom * tops)

  prove tops > 0 and bottom > 0
  prove square.numerator.value() * bottom * tops * (whole * whole)
    == top * bottoms * square.denominator.value() * (whole * whole)
}

// A correlation is refused in both orders or in neither, and gives the same figure in both.
pub fn a_correlation_ignores_order(
  sums: Sums,
  first: Str,
  second: Str,
  places: Size,
  rounding: Round,
) -> Bool {
  claim result

  one = sums.correlation(first, second) catch _ {
    _ = sums.correlation(second, first) catch _ { return true }
    return false
  }

  other = sums.correlation(second, first) catch _ { return false }
  figures = (one.round(places, rounding), other.round(places, rounding))
  proof equal_roots_round_alike(one, other, figures, places, rounding)
  figures.0 == figures.1
}

// The matrix that `regress` and `relations` solve is that of the rows, so
// solving/least_squares.stet applies.
pub proof fn a_model_is_of_the_rows(sums: Sums, rows: [Change], columns: [Size], matrix: Matrix) {
  require has_totals_of(sums, rows), sums.has_matrix(columns, matrix)
  claim is_matrix_of(matrix, rows, columns)
}

proof fn sum_about_expands(
  rows: [Change],
  a: Size,
  b: Size,
  scale: Int,
  a_center: Int,
  b_center: Int,
) {
  claim sum_about(rows, a, b, scale, a_center, b_center)
    == scale * scale * exact_total(rows, Pair.of_columns(a, b))
      - scale * b_center * exact_total(rows, Pair.of_columns(0, a))
      - scale * a_center * exact_total(rows, Pair.of_columns(0, b))
      + a_center * b_center * exact_total(rows, Pair.of_columns(0, 0))

  if rows.size > 0 {
    sum_about_expands(rows[..rows.size - 1], a, b, scale, a_center, b_center)
  }
}
