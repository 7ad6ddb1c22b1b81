// Takes totals through a generated mix of changes, beside a plain list of the rows that remain.

import ../../exactfit { Totals }
import ./plain { Row }
import ./samples { totals_of }

// A number is how many rows the step takes.
pub type Step =
  | add(u8)
  | withdraw(u8)
  | withdraw_in_batch(u8)
  | correct(u8)
  | merge(u8)
  | merge_into(u8)
  | hand_over

// Returns the totals and the rows. `fresh_rows` gives each step 256 rows to choose from. Totals go
// through `hand_over` at the start, at that step, and before they're merged into others.
pub fn walk(
  width: Size,
  steps: [Step],
  fresh_rows: fn(u64) -> List<Row>,
  hand_over: fn(Totals) -> Totals,
) -> (Totals, List<Row>) {
  var totals = hand_over(totals_of(width, [])), model = List<Row>()
  for index, step in steps {
    fresh = fresh_rows(u64(index))
    match step {
      :add(count) => for row in fresh[..count] {
        totals.add(row.values, row.weight)
        model.push(row)
      }
      :withdraw(count) => withdraw_rows(edit totals, edit model, count)
      :withdraw_in_batch(count) => {
        var batch = totals_of(width, [])
        withdraw_rows(edit batch, edit model, count)
        totals.merge(hand_over(batch))
      }
      :correct(count) => for at in 0..min(count, model.size) {
        totals.correct(model[at].values, model[at].weight, fresh[at].values, fresh[at].weight)
        model[at] = fresh[at]
      }
      :merge(count) => {
        totals.merge(hand_over(totals_of(width, fresh[..count])))
        model.extend(fresh[..count])
      }
      :merge_into(count) => {
        var batch = totals_of(width, fresh[..count])
        batch.merge(hand_over(totals))
        totals = batch
        model.extend(fresh[..count])
      }
      :hand_over => totals = hand_over(totals)
    }
  }

  (totals, model)
}

fn withdraw_rows(edit totals: Totals, edit model: List<Row>, count: Size) {
  for _ in 0..min(count, model.size) {
    row = model.swap_remove(0)
    totals.withdraw(row.values, row.weight)
  }
}
