// The rules that compare the results of several calls. Nothing imports this, and `stet prove`
// proves it.

import ./exactfit { Change, Pair, Problem, Sums, Totals }
import ./model { exact_total, row_count }
import ./sums { equal_by_totals }

// The two are equal, and so give the same digits for every figure, unless the floats were inexact.
spec fn agree(a: Sums, b: Sums) -> Bool {
  if a.were_floats_exact and b.were_floats_exact { a == b }
}

spec fn have_same_variables(a: Totals, b: Totals) -> Bool {
  a.variables() == b.variables() and a.weight_places() == b.weight_places()
}

// Adding a row and then withdrawing it restores every total.
pub fn withdrawing_restores(take totals: Totals, values: [Int], weight: Int) -> (Sums, Sums)
    fails Problem {
  claim if succeeds { agree(result.0, result.1) }

  before = totals.sums()
  totals.add(values, weight)
  totals.withdraw(values, weight)
  after = totals.sums()
  proof equal_by_totals(before, after)
  (before, after)
}

// So it does if other changes come between the two, or they're in different batches.
pub fn a_withdrawn_row_leaves_no_trace(
  revised: Totals,
  plain: Totals,
  values: [Int],
  weight: Int,
) -> (Sums, Sums) {
  spec with_row = plain.history + [Change { values, weight }, Change { values, weight: -weight }]

  claim if have_same_variables(revised, plain) and is_permutation(revised.history, with_row) {
    agree(result.0, result.1)
  }

  both = (revised.sums(), plain.sums())
  proof order_is_ignored(revised.history, with_row)
  proof equal_by_totals(both.0, both.1)
  both
}

// The same changes give the same sums, however they were ordered, batched and merged.
pub fn batching_is_ignored(merged: Totals, single: Totals) -> (Sums, Sums) {
  claim if have_same_variables(merged, single) and is_permutation(merged.history, single.history) {
    agree(result.0, result.1)
  }

  both = (merged.sums(), single.sums())
  proof order_is_ignored(merged.history, single.history)
  proof equal_by_totals(both.0, both.1)
  both
}

proof fn order_is_ignored(a: [Change], b: [Change]) {
  claim if is_permutation(a, b) {
    row_count(a) == row_count(b)
      and every pair: Pair { exact_total(a, pair) == exact_total(b, pair) }
  }
}
