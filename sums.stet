// The totals at one moment, with their carries made. Every statistic is derived from these.

import big { Integer }

part statistics/spread, statistics/regression, statistics/regression_model

import ./adding/products { pair_count, pair_index }
import ./common/layout { Layout, Variable, check_distinct }
import ./common/model { Pair, triangle }
import ./common/problem { Problem }
import ./saving/snapshot { Snapshot }
import ./solving/elimination { Elimination, eliminate }
import ./solving/projection { Matrix, Projection }
import ./solving/spare_cores
import ./statistics/fit { Fit, Relation, Term }
import ./statistics/fraction { Fraction, over_product, power_of_ten, scaled, ten_to }
import ./statistics/root { Root, signed_square_of }

// Two Sums are equal exactly when their layouts, their counts of rows and all their totals are.
pub type Sums {
  layout: Layout,
  // The rows that were added, less those withdrawn. A row of weight 0 isn't counted.
  pub readonly rows: Int,
  products: List<Integer>,
  // These follow from the rest, and save time when every covariance is asked for.
  columns: Map<Text, Size>,
  spreads: List<Integer>,
  // Whether the floats that multiply narrow rows gave exact sums. Tests say that they always do,
  // but that isn't proved (see `Running.add_to`).
  pub readonly were_floats_exact: ProofOnly<Bool>,
}
  claim @products.size == triangle(@layout.variables.size + 1)
  claim @layout.has_distinct_names()
  claim every name: Text {
    (@columns.get(name) else 0) == @layout.column_of(name) and @columns.get(name) != 0
  }
  claim every column, spread in @spreads {
    spread.value() == centered_units(@products, column, column)
  }

pub Sums is Equal {
  fn equals(self, other: Sums) -> Bool {
    @layout == other.layout and @rows == other.rows and @products == other.products
  }
}

pub spec fn Sums.variables(self) -> [Variable] { @layout.variables }

pub spec fn Sums.weight_places(self) -> Int { @layout.weight_places }

// A pair's total, in the scaled integers that the rows were given in.
pub spec fn Sums.units(self, pair: Pair) -> Int { units_in(@products, pair) }

spec fn units_in(products: [Integer], pair: Pair) -> Int {
  if pair.index() < products.size { products[pair.index()].value() } else { 0 }
}

pub spec fn Sums.units_of(self, a: Int, b: Int) -> Int { @units(Pair.of_columns(a, b)) }

// The column of the variable with this name, or 0 if there's none.
pub spec fn Sums.column_of(self, name: Str) -> Int { @layout.column_of(name) }

// How many of a column's scaled integers make 1.
pub spec fn Sums.scale(self, column: Int) -> Int { ten_to(@layout.places_of(column)) }

// Whether a fraction is two columns' total, in the quantities that they stand for.
spec fn Sums.is_total(self, total: Fraction, a: Int, b: Int) -> Bool {
  total.is_ratio(@units_of(a, b), ten_to(@layout.weight_places) * @scale(a) * @scale(b))
}

// `==` is true just when the variables, the count and every total are the same.
pub proof fn equal_by_totals(a: Sums, b: Sums) {
  spec is_same = a.layout == b.layout
    and a.rows == b.rows
    and every pair: Pair { a.units(pair) == b.units(pair) }

  claim (a == b) == is_same

  if is_same {
    prove every index in 0..a.products.size { a.products[index] == b.products[index] } by {
      prove a.units(Pair.at(index)) == b.units(Pair.at(index))
      a.products[index].equals_by_value(b.products[index])
    }
  }
}

internal fn of(
  take layout: Layout,
  rows: Int,
  take products: List<Integer>,
  were_floats_exact: ProofOnly<Bool>,
) -> Sums {
  require products.size == pair_count(layout.variables.size + 1)
  proved require layout.has_distinct_names()
  claim result.layout == layout
    and result.rows == rows
    and result.were_floats_exact == were_floats_exact
  claim every pair: Pair {
    result.units(pair)
      == if pair.later <= layout.variables.size { products[pair.index()].value() } else { 0 }
  }

  var columns = Map<Text, Size>()
  for index, variable in layout.variables {
    invariant every name: Text {
      column = layout.column_of(name)
      if 0 < column <= index {
        columns.get(name) is some(found) and found == column
      } else {
        not columns.has(name)
      }
    }

    columns[variable.name] = index + 1
  }

  spreads = List.filled_by(columns.size + 1, column => centered(products, column, column))
  Sums { layout, rows, products, columns, spreads, were_floats_exact }
}

internal fn Sums.snapshot(take self) -> Snapshot {
  claim result.layout == @layout and result.rows == @rows and result.content().is_whole()
  claim every pair: Pair { result.total(pair) == @units(pair) }

  Snapshot { layout: @layout, rows: @rows, totals: @products }
}

// The sum of the weights.
pub fn Sums.weight(self) -> Fraction {
  claim @is_total(result, 0, 0)

  @total(0, 0)
}

// The sum of weight * value.
pub fn Sums.sum(self, variable: Str) -> Fraction fails Problem {
  claim succeeds == (@column_of(variable) > 0)
  claim if succeeds { @is_total(result, 0, @column_of(variable)) }

  @total(0, @column(variable))
}

// The sum of weight * one value * the other.
pub fn Sums.sum_of_products(self, first: Str, second: Str) -> Fraction fails Problem {
  claim succeeds == (@column_of(first) > 0 and @column_of(second) > 0)
  claim if succeeds { @is_total(result, @column_of(first), @column_of(second)) }

  @total(@column(first), @column(second))
}

fn Sums.column(self, name: Str) -> Size {
  claim succeeds == (@column_of(name) > 0)
  claim if succeeds { result == @column_of(name) }

  @columns.get(name) else fail Problem.unknown_variable(name)
}

fn Sums.total(self, a: Size, b: Size) -> Fraction {
  claim @is_total(result, a, b)

  places = @layout.weight_places + @layout.places(a) + @layout.places(b)
  proof big.exponents_add(10, @layout.weight_places, @layout.places_of(a))
  proof big.exponents_add(10, @layout.weight_places + @layout.places_of(a), @layout.places_of(b))
  scaled(@product(a, b), Integer.from_int(1), -places)
}

// A total in the scaled integers that the rows were given in.
fn Sums.product(self, a: Size, b: Size) -> read Integer { @products[pair_index(a, b)] }

// Eliminates the matrix of these columns' totals.
fn Sums.eliminated(self, columns: [Size]) -> Elimination fails Problem {
  claim if succeeds { @has_matrix(columns, result.matrix) }

  @check_weight()
  found = eliminate(columns.map(a => columns.map(b => copy @product(a, b))))
  if found.kept.size > @rows { fail Problem.impossible_totals }
  found
}

spec fn Sums.has_rows(self) -> Bool { 0 < @rows <= @units_of(0, 0) }

// Every statistic starts here, and then checks the totals that it uses, so that none is published
// from totals that show that a row was withdrawn without being added.
fn Sums.check_weight(self) fails Problem {
  claim succeeds == @has_rows()

  if @rows == 0 and @products.all(total => total.is_zero()) { fail Problem.no_rows }

  // Each row that's counted weighs at least one unit.
  weight = @product(0, 0)
  is_light = if weight.to_int() is some(units) { units < @rows } else { weight.negative }
  if @rows <= 0 or is_light { fail Problem.impossible_totals }
}
