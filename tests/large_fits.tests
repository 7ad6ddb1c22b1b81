// Checks generated regressions of a real survey's size against the rows themselves. These reach the
// narrow rows, the residues and the work that's shared among cores.

import big { Integer }
import random
import ../exactfit { Fraction, Relation, Sums, Term, Totals, Variable }
import ../solving/spare_cores { least_columns }
import ./helpers/datasets { ratio_of }
import ./helpers/plain { Ratio, Row, ratio }

// Even with the most that can be dropped, enough columns are left to be shared among cores.
const most_planted = 4
type Width = Int where least_columns + most_planted + 2 <= it <= least_columns + 12

// Some surveys have too few rows to tell their variables apart, and some fill two strips.
type Count = Int where 10 <= it <= 150

const regions = 6

data Survey { variables: List<Variable>, weight_places: Size, rows: List<Row>, sums: Sums }

// An indicator for each region, and then amounts and counts. A few amounts are outliers, and a few
// weights are too heavy for a narrow row.
fn any_row(edit rng: random.Rng, width: Size) -> Row {
  region = rng.below(regions)
  values = List.filled_by(width, column => {
    if column < regions { return Int(column == region) }
    bits = if column % 3 == 0 { 8 } else if rng.below(200) == 0 { 36 } else { 27 }
    rng.between(-(1 << bits), 1 << bits)
  })

  Row { values, weight: 1 + rng.below(if rng.below(30) == 0 { 1 << 30 } else { 1 << 20 }) }
}

// Makes some variables a combination of two others, or one that misses by a unit in one row.
fn plant_relations(edit rng: random.Rng, edit rows: [Row], width: Size) {
  for _ in 0..most_planted - 1 {
    column = rng.between(regions, width - 1)
    (first, second, constant) = (rng.below(column), rng.below(column), rng.between(-1, 1))
    for edit row in rows {
      row.values[column] = constant + row.values[first] - 2 * row.values[second]
    }

    if rng.below(3) == 0 { rows[rng.below(rows.size)].values[column] += 1 }
  }
}

// The rows come in two batches, and one of them is sent in wrong and corrected after the merge.
fn any_survey(seed: u64, width: Size, count: Size) -> Survey {
  var rng = random.new(seed), rows = List.filled_by(count, _ => any_row(edit rng, width))
  plant_relations(edit rng, edit rows, width)
  variables = List.filled_by(width, index => Variable { name: "x{index}", places: rng.below(4) })
  (weight_places, cut, wrong) = (rng.below(4), rng.below(count), any_row(edit rng, width))

  var totals = Totals.new(variables, weight_places), batch = copy totals
  for row in rows[..cut] { totals.add(row.values, row.weight) }
  for row in [wrong] + rows[cut + 1..] { batch.add(row.values, row.weight) }
  totals.merge(batch)
  totals.correct(wrong.values, wrong.weight, rows[cut].values, rows[cut].weight)
  Survey { variables, weight_places, rows, sums: totals.sums() }
}

// Column 0 is the constant.
fn Survey.column(self, name: Str) -> Size {
  1 + (@variables.find_where(variable => variable.name == name) else panic("it's a variable"))
}

fn Survey.unit(self, column: Size) -> Ratio {
  ratio(1, if column == 0 { 0 } else { @variables[column - 1].places })
}

// A number for each row, all over one denominator, since reducing each would be slow.
data Residuals { tops: List<Integer>, bottom: Integer }

// What's left of a variable on each row, once a constant and some terms are taken away.
fn Survey.residuals(self, name: Str, constant: Fraction?, terms: [Term]) -> Residuals {
  var factors: List<(Size, Ratio)> = [(@column(name), ratio(-1))]
  if constant is some(amount) { factors.push((0, ratio_of(amount))) }
  for term in terms {
    factors.push((@column(term.variable), ratio_of(term.coefficient)))
  }

  for edit factor in factors { factor.1 = factor.1.mul(@unit(factor.0)) }

  var bottom = Integer.from_int(1), tops = @rows.map(_ => Integer.from_int(0))
  for (_, factor) in factors { bottom = bottom.mul(Ratio.of(bottom, factor.bottom).bottom) }
  for (column, factor) in factors {
    whole = Ratio.of(factor.top.mul(bottom), factor.bottom).top
    for index, row in @rows { tops[index] = tops[index].sub(whole.mul_int(row.at(column))) }
  }

  Residuals { tops, bottom }
}

fn Survey.weighted_sum(self, term: fn(Size) -> Integer) -> Integer {
  var sum = Integer.from_int(0)
  for index, row in @rows { sum = sum.add(term(index).mul_int(row.weight)) }
  sum
}

const prime = (1 << 61) - 1

// Columns that are independent modulo a prime are independent.
fn Survey.are_independent(self, columns: [Size]) -> Bool {
  var left = columns.map(column => @rows.map(row => i128(row.at(column))))
  while left.pop() is some(column) {
    pivot = column.find_where(value => value != 0) else return false
    for edit other in left {
      factor = other[pivot]
      for row, edit value in other {
        value = (value * column[pivot] - factor * column[row]) % prime
      }
    }
  }

  true
}

// Each relation holds on every row, in terms of variables that were kept before it, and the ones
// that were kept have no relation among them. So just the redundant ones were dropped.
fn Survey.expect_relations(self, names: [Text], has_constant: Bool, relations: [Relation]) {
  var kept: List<Size> = if has_constant { [0] } else { [] }, found = 0
  for name in names {
    if relations.get(found) is some(relation) and relation.variable == name {
      expect relation.terms.all(term => kept.has(@column(term.variable)))
      expect has_constant or relation.constant.numerator.is_zero()
      expect @residuals(name, relation.constant, relation.terms).tops.all(top => top.is_zero())
      found += 1
    } else {
      kept.push(@column(name))
    }
  }

  expect found == relations.size
  expect @are_independent(kept)
}

fn expect_least_squares(survey: Survey, response: Str, predictors: [Text], has_intercept: Bool) {
  fit = survey.sums.regress(response, predictors, has_intercept)
  survey.expect_relations(predictors, has_intercept, fit.dropped)
  expect fit.terms.map(term => term.variable)
    == predictors.filter(name => fit.dropped.all(relation => relation.variable != name))
  expect (fit.intercept is not none) == has_intercept

  errors = survey.residuals(response, fit.intercept, fit.terms)
  for column in predictors.map(name => survey.column(name)) + List.filled(Int(has_intercept), 0) {
    expect survey
      .weighted_sum(row => errors.tops[row].mul_int(survey.rows[row].at(column)))
      .is_zero()
  }

  squares = survey.weighted_sum(row => errors.tops[row].pow(2))
  expect ratio_of(fit.residual_sum_of_squares)
    == Ratio.of(squares, errors.bottom.pow(2)).mul(ratio(1, survey.weight_places))
}

test "a survey's fit is the least-squares one, and drops just what's redundant" (
  seed: u64,
  width: Width,
  count: Count,
  has_intercept: Bool,
) {
  survey = any_survey(seed, width, count)
  var names = survey.variables.map(variable => variable.name), rng = random.new(seed)
  rng.shuffle(edit names)
  expect_least_squares(survey, names[0], names[1..], has_intercept)
}

test "every relation in a survey is found" (seed: u64, width: Width, count: Count) {
  survey = any_survey(seed, width, count)
  names = survey.variables.map(variable => variable.name)
  survey.expect_relations(names, true, survey.sums.relations())
}

test "a fit is right on each side of the sizes where the method changes" {
  survey = any_survey(2027, least_columns + 12, 150)
  names = survey.variables.map(variable => variable.name)
  predictors = each(7, 8, 9, 17, 18, 19, 20, 21, names.size - 1)
  expect_least_squares(survey, names[names.size - 1], names[..predictors], true)
}
