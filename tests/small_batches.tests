import ../exactfit { Totals, Variable }
import ../samples { names }

fn batch_of(values: [Int], weight: Int) -> Totals {
  var batch = no_rows()
  batch.add(values, weight)
  batch
}

fn no_rows() -> Totals { Totals.new(names[..6].map(name => Variable { name }), 6) }

fn rows_and_mean(totals: Totals) -> (Int, Text) {
  sums = totals.sums()
  (sums.rows, "{sums.mean("a")}")
}

test "one-row batches of heavy, light and large rows are merged, and stay as they were" {
  first = batch_of([1, 2, 3, 4, 5, 6], 135_000000)
  var release = no_rows()
  release.merge(first)
  release.merge(batch_of([2, 3, 5, 7, 11, 13], 134_000000))
  release.merge(batch_of(List.filled(6, 1_000_000_000_000), 1_000000))
  expect rows_and_mean(release) == (3, "1000000000403/270")

  var withdrawal = no_rows()
  withdrawal.withdraw([1, 2, 3, 4, 5, 6], 135_000000)
  release.merge(withdrawal)
  expect rows_and_mean(release) == (2, "1000000000268/135")
  expect rows_and_mean(first) == (1, "1")
}
