import random
import ../exactfit { Totals }
import ./helpers/plain { Row }
import ./helpers/samples { random_rows, survey_rows, totals_of }

fn batch_of(values: List<Int>, weight: Int) -> Totals {
  totals_of(6, [Row { values, weight }], weight_places: 6)
}

fn rows_and_mean(totals: Totals) -> (Int, Text) {
  sums = totals.sums()
  (sums.rows, "{sums.mean("a")}")
}

test "one-row batches of heavy, light and large rows are merged, and stay as they were" {
  first = batch_of([1, 2, 3, 4, 5, 6], 135_000000)
  var release = totals_of(6, [], weight_places: 6)
  release.merge(first)
  release.merge(batch_of([2, 3, 5, 7, 11, 13], 134_000000))
  release.merge(batch_of(List.filled(6, 1_000_000_000_000), 1_000000))
  expect rows_and_mean(release) == (3, "1000000000403/270")

  var withdrawal = totals_of(6, [], weight_places: 6)
  withdrawal.withdraw([1, 2, 3, 4, 5, 6], 135_000000)
  release.merge(withdrawal)
  expect rows_and_mean(release) == (2, "1000000000268/135")
  expect rows_and_mean(first) == (1, "1")
}

type Count = Int where 0 <= it <= 700

// Runs of rows take turns at being a survey's and of any size. Some are withdrawn, and batches go
// through a region's totals, so that rows are passed on twice.
test "however small the batches, merging them gives the totals of a single pass" (
  seed: u64,
  count: Count,
) {
  var rng = random.new(seed), single = totals_of(6, [])
  var batch = copy single, region = copy single, release = copy single
  (survey, any_size) = (survey_rows(seed, count), random_rows(seed, 6, count))
  usual_size = 1 << rng.below(9)
  for index in 0..count {
    row = if index % 50 < 10 { survey[index] } else { any_size[index] }
    if rng.below(10) == 0 {
      batch.withdraw(row.values[..6], row.weight)
      single.withdraw(row.values[..6], row.weight)
    } else {
      batch.add(row.values[..6], row.weight)
      single.add(row.values[..6], row.weight)
    }

    if rng.below(usual_size) == 0 { region.merge(replace(edit batch, totals_of(6, []))) }
    if rng.below(200) == 0 { release.merge(replace(edit region, totals_of(6, []))) }
  }

  release.merge(region)
  release.merge(batch)
  expect release.save() == single.save()
}

test "a batch is merged exactly on each side of a block's end, and of being large" {
  (held, size) = (each(0, 1, 255), each(1, 255, 256, 257, 1023, 1024, 1025))
  rows = random_rows(1, 2, held + size)
  var release = totals_of(2, rows[..held])
  release.merge(totals_of(2, rows[held..]))
  expect release.sums() == totals_of(2, rows).sums()
}
