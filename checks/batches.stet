// Fills small batches and merges each into a release. It fails if heavy rows take too much longer
// than light ones, or if a release isn't what a single pass gives.

import exactfit { Totals, Variable }
import random

// The same rows are added over and over, so that making them isn't timed.
const distinct_rows = 1021

// With six places, a weight of 134 is narrow and one of 135 isn't.
const light_weight = 134_000000
const heavy_weight = 135_000000

const most_times_as_long = 4

// A round is timed in laps of about this many rows, which are short enough to run uninterrupted.
const lap_rows = 96

data Row { values: List<Int>, weight: Int }

// Some rows, and the release that they go to in batches of one size.
type Job {
  rows: List<Row>,
  batch_size: Size,
  release: Totals,
  done: Size = 0,
  // Every round does the same work. Other programs can only slow it down, so what counts is each
  // lap's quickest time.
  laps: List<Duration> = [],
}

fn Job.new(rows: [Row], batch_size: Size) -> Job {
  variables = List.filled_by(rows[0].values.size, index => Variable { name: "x{index}" })
  Job { rows, batch_size, release: Totals.new(variables, weight_places: 6) }
}

fn Job.batch(self, first: Size, size: Size) -> Totals {
  var batch = Totals.new(@release.variables(), @release.weight_places())
  for index in first..first + size {
    row = @rows[index % distinct_rows]
    batch.add(row.values, row.weight)
  }

  batch
}

fn Job.run_round(edit self, laps: Size) {
  @laps.grow_to(laps, 1h)
  for lap in 0..laps {
    start = Clock.monotonic()
    for _ in 0..lap_rows.ceil_div(@batch_size) {
      batch = @batch(@done, @batch_size)
      @release.merge(batch)
      @done += @batch_size
    }

    @laps[lap] = min(@laps[lap], Clock.monotonic() - start)
  }
}

// Otherwise the next round would fill its blocks in different laps.
fn Job.restart(edit self) { self = Job { ..Job.new(@rows, @batch_size), laps: @laps } }

fn Job.time(self) -> Duration { 1us * @laps.sum(lap => lap.micros()) }

fn Job.check(self, allowed: Duration, what: Str) {
  Console.print("{what}, in batches of {@batch_size}: {@time()} a round, of {allowed} allowed")
  if @time() > allowed { panic("that's too slow") }
  if @release.save() != @batch(0, @done).save() { panic("a single pass gives other totals") }
}

fn rows_below(limit: Int, width: Size, weight: Int) -> List<Row> {
  var rng = random.new(2027)
  List.filled_by(distinct_rows, _ => Row {
    values: List.filled_by(width, _ => rng.below(limit)),
    weight,
  })
}

// 1.2 million returns of 60 variables.
fn check_returns(batch_size: Size) {
  var light = Job.new(rows_below(1_000_000, 60, light_weight), batch_size)
  var heavy = Job.new(rows_below(1_000_000, 60, heavy_weight), batch_size)
  var large = Job.new(rows_below(1_000_000_000_001, 60, heavy_weight), batch_size)

  // A round fills a whole number of blocks, so the next one starts as it did.
  laps = 32
  for _ in 0..1_200_000.ceil_div(laps * lap_rows) {
    light.run_round(laps)
    heavy.run_round(laps)
    large.run_round(laps)
  }

  heavy.check(light.time() * most_times_as_long, "heavy weights")
  large.check(light.time() * most_times_as_long, "large values")
}

// The weights have any number of bits. So do some of each row's values, in any of its columns.
fn any_rows(edit rng: random.Rng, width: Size) -> (List<Row>, Text) {
  (weight_bits, value_bits) = (rng.between(1, 63), rng.between(1, 64))
  count = width >> rng.below(6)
  rows = List.filled_by(distinct_rows, _ => {
    var values = List.filled_by(width, index => {
      if index < count { Int.wrap(rng.next()) >> (64 - value_bits) } else { rng.below(1_000_000) }
    })

    rng.shuffle(edit values)
    Row { values, weight: Int(rng.next() >> (64 - weight_bits)) }
  })

  (rows, "{weight_bits}-bit weights, and {value_bits} bits in {count} of {width} values")
}

// Being in a small batch mustn't cost any rows much more than it costs light ones. The time of a
// single pass is allowed on top, since for the slowest rows that alone can be four times as long.
fn check_any_rows(edit rng: random.Rng) {
  width = rng.between(1, 100)
  batch_size = rng.between(1, 1 << rng.between(1, 9))
  (rows, what) = any_rows(edit rng, width)
  lap_size = lap_rows.round_up(batch_size)
  laps = 1024.ceil_div(lap_size)
  var light = Job.new(rows_below(1_000_000, width, light_weight), batch_size)
  var drawn = Job.new(rows, batch_size), single = Job.new(rows, laps * lap_size)
  for _ in 0..15 {
    light.restart()
    light.run_round(laps)
    drawn.restart()
    drawn.run_round(laps)
    single.restart()
    single.run_round(1)
  }

  drawn.check(light.time() * most_times_as_long + single.time(), what)
}

fn main() {
  var rng = random.new(2027)
  for _ in 0..100 { check_any_rows(edit rng) }
  check_returns(12)
  check_returns(1)
}
