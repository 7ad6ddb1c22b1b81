// Checks generated regressions against the rows themselves, in plain fractions.

import random
import ../exactfit { Fraction, Term }
import ./helpers/datasets { Dataset, dataset_of, ratio_of }
import ./helpers/plain { Ratio, Row, dot, ratio, without }
import ./helpers/samples { random_rows }

const names: List<Text> = samples.names[..5]

type Count = Int where 1 <= it <= 9

// A column is free, or a combination of those before it, or one that misses by a unit in one row.
type Kind = free | combination | near_miss

fn rows_with(seed: u64, kinds: [Kind; 5], count: Count) -> List<Row> {
  var rng = random.new(seed), rows = random_rows(seed, 5, count)
  for column, kind in kinds {
    factors = List.filled_by(column + 1, _ => rng.between(-2, 2))
    for edit row in rows {
      // This leaves room for the combinations.
      row.values[column] >>= 9
      if kind is :free { continue }
      row.values[column] = List.filled_by(column + 1, i => factors[i] * row.at(i)).sum()
    }

    if kind is :near_miss { rows[rng.below(count)].values[column] += 1 }
  }

  rows[0].weight = max(rows[0].weight, 1)
  rows
}

fn column_of(dataset: Dataset, name: Str) -> List<Ratio> {
  dataset.columns[names.find_where(each => each == name) else panic("it's one of the names")]
}

// What's left of a variable on each row, once a constant and some terms are taken away.
fn residuals(dataset: Dataset, name: Str, constant: Fraction?, terms: [Term]) -> List<Ratio> {
  var left = column_of(dataset, name)
  if constant is some(amount) { left = left.map(value => value.sub(ratio_of(amount))) }
  for term in terms {
    for row, value in column_of(dataset, term.variable) {
      left[row] = left[row].sub(value.mul(ratio_of(term.coefficient)))
    }
  }

  left
}

// The variables that Gram-Schmidt reduces to zero on every row.
fn redundant(dataset: Dataset, variables: [Text], has_constant: Bool) -> List<Text> {
  var basis: List<List<Ratio>> = if has_constant { [dataset.ones] } else { [] }
  var found = List<Text>()
  for name in variables {
    var left = column_of(dataset, name)
    for earlier in basis { left = without(dataset.weights, earlier, left) }
    if left.all(value => value == ratio(0)) { found.push(name) } else { basis.push(left) }
  }

  found
}

test "a fit is the least-squares one, and drops just what's redundant" (
  seed: u64,
  kinds: [Kind; 5],
  count: Count,
  has_intercept: Bool,
) {
  dataset = dataset_of(seed, 5, rows_with(seed, kinds, count))
  var order = copy names, rng = random.new(seed)
  rng.shuffle(edit order)
  (response, predictors) = (order[0], order[1..])
  fit = dataset.sums.regress(response, predictors, has_intercept)

  dropped = redundant(dataset, predictors, has_intercept)
  expect fit.dropped.map(relation => relation.variable) == dropped
  expect fit.terms.map(term => term.variable) == predictors.filter(name => not dropped.has(name))
  expect (fit.intercept is not none) == has_intercept
  for relation in fit.dropped {
    expect relation.terms.all(term => fit.coefficient(term.variable) is not none)
    expect has_intercept or relation.constant.numerator.is_zero()
    left = residuals(dataset, relation.variable, relation.constant, relation.terms)
    expect left.all(value => value == ratio(0))
  }

  // No change to a coefficient could lower the sum of squares if the residuals are orthogonal to
  // every predictor.
  errors = residuals(dataset, response, fit.intercept, fit.terms)
  expect predictors.all(name => dot(dataset.weights, errors, column_of(dataset, name)) == ratio(0))
  expect not has_intercept or dot(dataset.weights, errors, dataset.ones) == ratio(0)
  expect ratio_of(fit.residual_sum_of_squares) == dot(dataset.weights, errors, errors)
}

test "every relation is found, and holds on every row" (seed: u64, kinds: [Kind; 5], count: Count) {
  dataset = dataset_of(seed, 5, rows_with(seed, kinds, count))
  relations = dataset.sums.relations()
  expect relations.map(relation => relation.variable) == redundant(dataset, names, true)
  for relation in relations {
    expect relation.terms.all(term => term.variable < relation.variable)
    left = residuals(dataset, relation.variable, relation.constant, relation.terms)
    expect left.all(value => value == ratio(0))
  }
}
