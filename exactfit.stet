// Regression from exact totals.
//
// Add, withdraw and merge rows of scaled integers in a `Totals`. Its `sums()` gives means,
// variances, covariances and least-squares fits as exact fractions, and standard deviations and
// correlations as exact roots, which `round` turns into decimals. The same rows always give the
// same digits, however they were batched or revised.

pub module

part proofs/exactfit

import ./adding/general/general { General }
import ./adding/narrow/narrow { Narrow }
import ./adding/products { Products }
import ./common/layout { Layout, check_distinct }
import ./common/model { exact_total, row_count, share_is_within, triangle }
import ./common/problem
import ./saving/snapshot { Content, Snapshot }
import ./statistics/fit
import ./statistics/fraction
import ./statistics/root
import ./sums

pub type Divisor = sums.Divisor
pub type Figure = fraction.Figure
pub type Fit = fit.Fit
pub type Fraction = fraction.Fraction
pub type Problem = problem.Problem
pub type Relation = fit.Relation
pub type Root = root.Root
pub type Sums = sums.Sums
pub type Term = fit.Term
pub type Variable = layout.Variable

// These are only for claims.
pub type Change = model.Change
pub type Opening = model.Opening
pub type Pair = model.Pair

// Fewer variables than this would leave most of a vector empty on the narrow path.
const least_narrow_width = 6

// After this many rows in succession that aren't narrow, the rest of a stretch goes straight to the
// general path.
const telling_streak = 4
const stretch_rows = 256

// The weighted sums of every product of two variables. It doesn't keep the rows themselves.
pub type Totals {
  layout: Layout,
  rows: Int,
  // Counts additions and withdrawals alike, and those that loaded totals count as. While this fits
  // in an Int, no Wide can overflow.
  changes: Int,
  // Each total is what `products` has, plus what the two paths have yet to add to it. That's the
  // rows that are waiting in the narrow path's strip, that path's running sums, and the rows that
  // are waiting in the general path's block.
  products: Products,
  narrow: Narrow,
  general: General,
  // How many rows in succession have gone to `general`, up to `stretch_rows`.
  general_streak: Size,
  // Every addition and withdrawal, including those of merged batches. Only proofs have this.
  pub readonly history: ProofOnly<List<Change>>,
  // Every text that was loaded, here or in a merged batch. The history is what came after those.
  pub readonly openings: ProofOnly<List<Opening>>,
}
  claim every method { @layout == old @layout }
  claim @layout.has_distinct_names()
  claim every method except [merge] { @openings == old @openings }
  claim @rows == @exact_rows() and @changes == @change_count()
  // This is why any totals that were saved are within the limit when they're loaded.
  claim @rows.abs() <= @changes
    and every pair: Pair { @exact_total(pair).abs() <= @changes * (1 << 189) }
  claim @narrow.width() == @layout.variables.size and @products.columns == @narrow.width() + 1
  claim every change in @history { change.values.size == @layout.variables.size }
  claim every pair: Pair {
    pair.later <= @layout.variables.size or @exact_total(pair) == 0
  }
  claim @narrow.width() >= least_narrow_width or @narrow.is_unused()
  claim if @narrow.was_exact() {
    every pair: Pair {
      @products.total(pair) + @narrow.total(pair) + @general.total(pair) == @exact_total(pair)
    }
  }

pub spec fn Totals.exact_total(self, pair: Pair) -> Int {
  @openings.sum(opening => opening.total(pair)) + exact_total(@history, pair)
}

pub spec fn Totals.exact_rows(self) -> Int {
  @openings.sum(opening => opening.rows) + row_count(@history)
}

pub spec fn Totals.change_count(self) -> Int {
  @openings.sum(opening => opening.changes) + @history.size
}

// The two have the same variables, places, count of rows and totals.
pub spec fn Totals.holds_same_as(self, other: Totals) -> Bool {
  @layout == other.layout
    and @exact_rows() == other.exact_rows()
    and every pair: Pair { @exact_total(pair) == other.exact_total(pair) }
}

// The text of the exact totals.
pub spec fn Totals.exact_text(self) -> [u8] { @content().text() }

spec fn Totals.content(self) -> Content {
  count = triangle(@layout.variables.size + 1)
  totals = range_list(0, count).map(index => @exact_total(Pair.at(index)))
  Content { layout: @layout, rows: @exact_rows(), totals }
}

// No row has been through the floats since the totals were made or loaded.
pub spec fn Totals.has_no_floats(self) -> Bool { @narrow.is_unused() }

// The variables, in the order of a row's values.
pub fn Totals.variables(self) -> [Variable] { @layout.variables }

pub fn Totals.weight_places(self) -> Size { @layout.weight_places }

// Starts with no rows. Weights are scaled integers too, with `weight_places` decimal places.
pub fn Totals.new(variables: [Variable], weight_places: Size = 0) -> Totals fails Problem {
  claim succeeds == variables.all_distinct(variable => variable.name)
  claim if succeeds {
    result.history.is_empty()
      and result.openings.is_empty()
      and result.variables() == variables
      and result.weight_places() == weight_places
  }

  check_distinct(variables.map(variable => variable.name))
  Totals {
    layout: Layout { variables, weight_places },
    rows: 0,
    changes: 0,
    products: Products.new(variables.size + 1),
    narrow: Narrow.new(variables.size),
    general: General.new(),
    general_streak: 0,
    history: proof_only([]),
    openings: proof_only([]),
  }
}

// Adds a row, which has a value for each variable, in order. The weight has no default, since what
// stands for 1 depends on the weights' places.
pub fn Totals.add(edit self, values: [Int], weight: Int) fails Problem {
  claim succeeds == (old self).accepts(values, weight, 1)
  claim if fails problem {
    problem == ((old self).row_problem(values, weight) else :too_many_changes)
  }

  claim if fails { identical(self, old self) }
  claim if succeeds { @history == old @history + [Change { values, weight }] }

  @check_row(values, weight)
  @check_room(1)
  @record(values, weight)
}

// Takes away a row, given the values and the weight that it was added with. The row may be in
// another batch, which is merged with this one later.
pub fn Totals.withdraw(edit self, values: [Int], weight: Int) fails Problem {
  claim succeeds == (old self).accepts(values, weight, 1)
  claim if fails problem {
    problem == ((old self).row_problem(values, weight) else :too_many_changes)
  }

  claim if fails { identical(self, old self) }
  claim if succeeds {
    @history == old @history + [Change { values, weight: -weight }]
  }

  @check_row(values, weight)
  @check_room(1)
  @record(values, -weight)
}

// Replaces a row with its corrected version. If either is refused, the old row stays.
pub fn Totals.correct(
  edit self,
  old_values: [Int],
  old_weight: Int,
  new_values: [Int],
  new_weight: Int,
) fails Problem {
  claim succeeds
    == ((old self).accepts(old_values, old_weight, 2)
      and (old self).accepts(new_values, new_weight, 2))
  claim if fails problem {
    problem
      == ((old self).row_problem(old_values, old_weight)
        else (old self).row_problem(new_values, new_weight)
        else :too_many_changes)
  }

  claim if fails { identical(self, old self) }
  claim if succeeds {
    @history
      == old @history + [
        Change { values: old_values, weight: -old_weight },
        Change { values: new_values, weight: new_weight },
      ]
  }

  @check_row(old_values, old_weight)
  @check_row(new_values, new_weight)
  @check_room(2)
  @record(old_values, -old_weight)
  @record(new_values, new_weight)
}

// Takes in another batch's additions and withdrawals. It has to have the same variables in the same
// order, and the same places, or the totals would mix different quantities.
pub fn Totals.merge(edit self, batch: Totals) fails Problem {
  claim succeeds == (batch.layout == old @layout and old @changes + batch.changes < 1 << 63)
  claim if fails problem {
    problem == if batch.layout == old @layout { :too_many_changes } else { :different_layout }
  }

  claim if fails { identical(self, old self) }
  claim if succeeds {
    @history == old @history + batch.history and @openings == old @openings + batch.openings
  }

  if batch.layout != @layout { fail Problem.different_layout }
  @check_room(batch.changes)

  @rows += batch.rows
  @changes += batch.changes
  @history = proof_only(@history + batch.history)
  @openings = proof_only(@openings + batch.openings)
  @products.merge(batch.products)
  @narrow.merge(batch.narrow, edit @products)
  @general.merge(batch.general, batch.changes, edit @products)
}

// Makes the delayed carries, and returns the totals as they stand. Rows can still be changed
// afterward, which doesn't affect the result.
pub fn Totals.sums(self) -> Sums {
  claim result.variables() == @variables() and result.weight_places() == @weight_places()
  claim result.rows == @exact_rows()

  // Every total is the exact sum over the rows. With under six variables, no floats are used.
  claim if result.were_floats_exact {
    every pair: Pair { result.units(pair) == @exact_total(pair) }
  }

  claim if @variables().size < 6 or @has_no_floats() { result.were_floats_exact }

  var products = copy @products
  were_floats_exact = (copy @narrow).finish(edit products)
  @general.finish(edit products)
  sums.of(@layout, @rows, products.carried(), were_floats_exact)
}

// Returns the totals as a text, which depends only on the variables, the places and the rows.
pub fn Totals.save(self) -> Text {
  claim if every Totals.sums returned sums { sums.were_floats_exact } { result == @exact_text() }
  claim if @variables().size < 6 or @has_no_floats() { result == @exact_text() }

  saved = @sums().snapshot()
  proof contents_match(self, saved)
  saved.text()
}

// Carries on from a text that `save` returned. The text doesn't say how many changes were made, so
// the totals count as the fewest that could have made them.
pub fn Totals.load(text: Str) -> Totals fails Problem {
  claim if succeeds {
    text == result.exact_text() and result.history.is_empty() and result.has_no_floats()
  }

  claim if succeeds {
    result.content().is_within(result.change_count())
      and not result.content().is_within(result.change_count() - 1)
  }

  claim every original: Totals {
    if text == original.exact_text() {
      succeeds
        and result.holds_same_as(original)
        and result.change_count() <= original.change_count()
    }
  }

  prove every original: Totals {
    original.content().is_loadable() and original.content().is_within(original.changes)
  } by {
    any_totals_are_loadable(original)
  }

  saved = Snapshot.read(text)
  changes = saved.changes() else fail Problem.too_many_changes
  totals = Totals {
    ..Totals.new(saved.layout.variables, saved.layout.weight_places),
    rows: saved.rows,
    changes,
    products: Products.of(saved.layout.variables.size + 1, saved.totals),
    openings: proof_only([saved.opening(changes)]),
  }

  proof contents_match(totals, saved)
  prove every original: Totals {
    (totals.content() == original.content()) == totals.holds_same_as(original)
  } by {
    content_is_all_it_holds(totals, original)
  }

  totals
}

fn Totals.check_row(self, values: [Int], weight: Int) {
  if values.size != @layout.variables.size { fail Problem.wrong_width(@layout.variables.size) }

  // With a negative weight, a sum of squares can be zero although the rows aren't, so a variable
  // could be dropped without an exact dependence.
  if weight < 0 { fail Problem.negative_weight }
}

fn Totals.check_room(self, changes: Int) {
  if @changes > Int.max_value() - changes { fail Problem.too_many_changes }
}

inline fn Totals.record(edit self, values: [Int], signed_weight: Int) {
  proved require values.size == @layout.variables.size
  claim @history == old @history + [Change { values, weight: signed_weight }]

  proof share_is_within(values, signed_weight)
  @rows += signed_weight.sign()
  @changes += 1
  @history = proof_only(@history + [Change { values, weight: signed_weight }])

  // `Narrow.push` is pub, so a `proved require` of this there would fall to every importer.
  prove values.size == @narrow.width()
  is_worth_trying = values.size >= least_narrow_width and @general_streak < telling_streak
  if is_worth_trying and @narrow.push(values, signed_weight, edit @products) {
    @general_streak = 0
  } else {
    @general.push(values, signed_weight, edit @products)
    @general_streak = (@general_streak + 1) % stretch_rows
  }
}

// Whether a row is valid, and there's room for this many more additions and withdrawals.
spec fn Totals.accepts(self, values: [Int], weight: Int, changes: Int) -> Bool {
  values.size == @layout.variables.size and weight >= 0 and @changes + changes < 1 << 63
}

// The first thing that's wrong with a row.
spec fn Totals.row_problem(self, values: [Int], weight: Int) -> Problem? {
  width = @layout.variables.size
  if values.size != width {
    :wrong_width(width)
  } else if weight < 0 {
    :negative_weight
  } else {
    none
  }
}
