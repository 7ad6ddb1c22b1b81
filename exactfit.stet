// Regression from exact totals.
//
// Add, withdraw and merge rows of scaled integers in a `Totals`. Its `sums()` gives means,
// variances, covariances and least-squares fits as exact fractions, which `round` turns into
// decimals. The same rows always give the same digits, however they were batched or revised.

pub module

import ./block { Block }
import ./fit
import ./fraction
import ./layout { Layout, check_distinct }
import ./narrow { Narrow }
import ./problem
import ./products { Products }
import ./sums

pub type Divisor = sums.Divisor
pub type Figure = fraction.Figure
pub type Fit = fit.Fit
pub type Fraction = fraction.Fraction
pub type Problem = problem.Problem
pub type Relation = fit.Relation
pub type Sums = sums.Sums
pub type Term = fit.Term
pub type Variable = layout.Variable

// Fewer variables than this would leave most of a vector empty on the narrow path.
const least_narrow_width = 6

// After this many rows in succession that aren't narrow, the rest of a stretch isn't even tried.
const telling_streak = 4
const wide_stretch = 256

// The weighted sums of every product of two variables. It doesn't keep the rows themselves.
pub type Totals {
  layout: Layout,
  rows: Int,
  // Counts additions and withdrawals alike. While this fits in an Int, no Wide can overflow.
  changes: Int,
  // Each total is what `products` has, plus the products of the rows that are still in the blocks.
  products: Products,
  narrow: Narrow,
  // This takes all the other rows, and is only made if there's one.
  block: Box<Block>?,
  // How many rows in succession have gone to `block`, up to `wide_stretch`.
  wide_streak: Size,
}
  claim @narrow.width() == @layout.variables.size

// Starts with no rows. Weights are scaled integers too, with `weight_places` decimal places.
pub fn Totals.new(variables: [Variable], weight_places: Size = 0) -> Totals fails Problem {
  check_distinct(variables.map(variable => variable.name))
  Totals {
    layout: Layout { variables, weight_places },
    rows: 0,
    changes: 0,
    products: Products.new(variables.size + 1),
    narrow: Narrow.new(variables.size),
    block: none,
    wide_streak: 0,
  }
}

// Adds a row, which has a value for each variable, in order. The weight has no default, since what
// stands for 1 depends on the weights' places.
pub fn Totals.add(edit self, values: [Int], weight: Int) fails Problem {
  claim succeeds == (old self).accepts(values, weight, 1)
  claim if fails { identical(self, old self) }

  @check_row(values, weight)
  @check_room(1)
  @record(values, weight)
}

// Takes away a row, given the values and the weight that it was added with. The row may be in
// another batch, which is merged with this one later.
pub fn Totals.withdraw(edit self, values: [Int], weight: Int) fails Problem {
  claim succeeds == (old self).accepts(values, weight, 1)
  claim if fails { identical(self, old self) }

  @check_row(values, weight)
  @check_room(1)
  @record(values, -weight)
}

// Replaces a row with its corrected version. If either is refused, the old row stays.
pub fn Totals.correct(
  edit self,
  old_values: [Int],
  old_weight: Int,
  new_values: [Int],
  new_weight: Int,
) fails Problem {
  claim succeeds
    == ((old self).accepts(old_values, old_weight, 2)
      and (old self).accepts(new_values, new_weight, 2))
  claim if fails { identical(self, old self) }

  @check_row(old_values, old_weight)
  @check_row(new_values, new_weight)
  @check_room(2)
  @record(old_values, -old_weight)
  @record(new_values, new_weight)
}

// Takes in another batch's additions and withdrawals. It has to have the same variables in the same
// order, and the same places, or the totals would mix different quantities.
pub fn Totals.merge(edit self, batch: Totals) fails Problem {
  claim succeeds == (batch.layout == old @layout and old @changes + batch.changes < 1 << 63)
  claim if fails { identical(self, old self) }

  if batch.layout != @layout { fail Problem.different_layout }
  @check_room(batch.changes)

  @rows += batch.rows
  @changes += batch.changes
  @products.merge(batch.products)
  @narrow.merge(batch.narrow, edit @products)
  if batch.block is some(block) { block.add_to(edit @products.wides()) }
}

// Makes the delayed carries, and returns the totals as they stand. Rows can still be changed
// afterward, which doesn't affect the result.
pub fn Totals.sums(self) -> Sums {
  var products = copy @products
  _ = (copy @narrow).finish(edit products)
  if @block is some(block) { block.add_to(edit products.wides()) }
  sums.of(@layout, @rows, products.carried())
}

fn Totals.check_row(self, values: [Int], weight: Int) {
  if values.size != @layout.variables.size { fail Problem.wrong_width(@layout.variables.size) }
  if weight < 0 { fail Problem.negative_weight }
}

fn Totals.check_room(self, changes: Int) {
  if @changes > Int.max_value() - changes { fail Problem.too_many_changes }
}

inline fn Totals.record(edit self, values: [Int], signed_weight: Int) {
  proved require values.size == @layout.variables.size

  @rows += signed_weight.sign()
  @changes += 1
  is_worth_trying = values.size >= least_narrow_width and @wide_streak < telling_streak
  if is_worth_trying and @narrow.push(values, signed_weight, edit @products) {
    @wide_streak = 0
  } else {
    @record_wide(values, signed_weight)
  }
}

fn Totals.record_wide(edit self, values: [Int], signed_weight: Int) {
  if @block is none { @block = Box.of(Block.new(values.size)) }
  edit block = @block else panic("it was just made")
  block.push(values, signed_weight, edit @products.wides())
  @wide_streak = (@wide_streak + 1) % wide_stretch
}

// Whether a row is valid, and there's room for this many more additions and withdrawals.
spec fn Totals.accepts(self, values: [Int], weight: Int, changes: Int) -> Bool {
  values.size == @layout.variables.size and weight >= 0 and @changes + changes < 1 << 63
}
