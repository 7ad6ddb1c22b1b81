// Rows and totals for tests.

import random
import ../../exactfit { Sums, Totals, Variable }
import ./plain { Row }

pub const names: List<Text> =
  ["a", "b", "c", "d", "e"] + ["f", "g", "h", "i", "j", "k", "l", "m", "n", "o", "p", "q", "r"]

// Totals of variables that have no decimal places.
pub fn totals_named(variables: [Text], rows: [Row], weight_places: Size = 0) -> Totals {
  var totals = Totals.new(variables.map(name => Variable { name }), weight_places)
  for row in rows { totals.add(row.values, row.weight) }
  totals
}

// The same, for the first few of `names`.
pub fn totals_of(width: Size, rows: [Row], weight_places: Size = 0) -> Totals {
  totals_named(names[..width], rows, weight_places)
}

// The sums of rows that all weigh 1.
pub fn sums_of(rows: [List<Int>]) -> Sums { totals_of(rows[0].size, rows_of(rows)).sums() }

// Gives every row the same weight.
pub fn rows_of(rows: [List<Int>], weight: Int = 1) -> List<Row> {
  rows.map(values => Row { values, weight })
}

// Each column, and the weights, get a width of up to 64 bits.
pub fn random_rows(seed: u64, width: Size, count: Size) -> List<Row> {
  var rng = random.new(seed)
  shifts = List.filled_by(width, _ => rng.below(64))
  weight_shift = rng.between(1, 63)
  List.filled_by(count, _ => Row {
    values: shifts.map(shift => Int.wrap(rng.next()) >> shift),
    weight: Int(rng.next() >> weight_shift),
  })
}

// Rows of every variable, like a survey's: nine amounts with some outliers, four counts, and an
// indicator for each of five regions. In some samples, runs of rows are too heavy to be narrow.
pub fn survey_rows(seed: u64, count: Size) -> List<Row> {
  var rng = random.new(seed), heavy_run = 0
  has_heavy_runs = rng.below(2) == 0
  List.filled_by(count, _ => {
    heavy_run = if has_heavy_runs and rng.below(40) == 0 {
      rng.below(7)
    } else {
      max(0, heavy_run - 1)
    }

    amounts = List.filled_by(9, _ => {
      shift = if rng.below(50) == 0 { rng.below(34) } else { rng.between(34, 63) }
      Int.wrap(rng.next()) >> shift
    })

    region = rng.below(5)
    Row {
      values: amounts
        + List.filled_by(4, _ => rng.below(1000))
        + List.filled_by(5, i => Int(i == region)),
      weight: rng.below(if heavy_run > 0 { 1 << 40 } else { 2_000_000 }),
    }
  })
}
