// Rows and totals for tests.

import random
import ./exactfit { Totals, Variable }
import ./plain { Row }

pub const names: List<Text> = ["a", "b", "c", "d", "e"]

// Totals of the first few variables above, which have no decimal places.
pub fn totals_of(width: Size, rows: [Row]) -> Totals {
  var totals = Totals.new(names[..width].map(name => Variable { name }))
  for row in rows { totals.add(row.values, row.weight) }
  totals
}

// Each column, and the weights, get a width of up to 64 bits.
pub fn random_rows(seed: u64, width: Size, count: Size) -> List<Row> {
  var rng = random.new(seed)
  shifts = List.filled_by(width, _ => rng.below(64))
  weight_shift = rng.between(1, 63)
  List.filled_by(count, _ => Row {
    values: shifts.map(shift => Int.wrap(rng.next()) >> shift),
    weight: Int(rng.next() >> weight_shift),
  })
}
