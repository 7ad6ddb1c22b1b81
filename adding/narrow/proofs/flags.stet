// Why the flags' floats have no need to round. As in proofs/tiles.stet, this is about the whole
// numbers that they stand for.

part of flags

// A row where a flag is set: another column's value, the row's weight, and that weight's high part.
pub spec data Marked { value: Int, weight: Int, high: Int }

spec fn is_split(row: Marked) -> Bool {
  is_in_range(row.value) and is_light(row.weight) and is_nearest(row.high, row.weight, weight_step)
}

pub proof fn a_large_column_has_room(rows: [Marked], load: Load) {
  require fits(rows.map(row => row.weight), load), every row in rows { is_split(row) }
  claim every row in rows { can_round(row.weight, weight_step) }
  claim is_held(rows.sum(row => row.value * row.high), weight_step)
  claim is_held(rows.sum(row => row.value * (row.weight - row.high)), 1)

  parts_are_bounded(rows)
}

pub proof fn a_small_column_has_room(rows: [Marked], load: Load) {
  require fits(rows.map(row => row.weight), load),
    every row in rows { is_small(row.value, row.weight) }
  claim is_held(rows.sum(row => row.value * row.weight), 1)

  spec limit = (1 << 53) / (max_strips * strip_rows)
  prove every row in rows { (row.value * row.weight).abs() <= limit } by {
    bits = row.weight.abs().bit_width()
    product_is_within(row.value, row.weight, 1 << small_bits(bits), 1 << bits)
  }
}

proof fn parts_are_bounded(rows: [Marked]) {
  spec rounding = rows.size * (weight_step / 2)

  require every row in rows { is_split(row) }

  claim rows.sum(row => row.value * row.high).abs()
    <= (rows.sum(row => row.weight.abs()) + rounding) * (1 << value_bits)
  claim rows.sum(row => row.value * row.high) % weight_step == 0
  claim rows.sum(row => row.value * (row.weight - row.high)).abs() <= rounding * (1 << value_bits)

  if rows.last() is some(last) {
    parts_are_bounded(rows[..rows.size - 1])
    product_is_within(last.value, last.weight - last.high, 1 << value_bits, weight_step / 2)
  }
}
