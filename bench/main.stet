// Times adding rows, and solving for the last variable.
//
//     bench ROWS VARIABLES VALUE_BITS WEIGHT_BITS

import exactfit { Totals, Variable }
import random

// The same rows are added over and over, so that making them isn't timed.
const distinct_rows = 4099

fn main() -> u8 {
  [rows, width, value_bits, weight_bits] =
    Env.args().map(arg => arg.to_int() else -1) else return usage()

  if rows < 1 or width < 1 or not 1 <= value_bits <= 64 or not 1 <= weight_bits <= 63 {
    return usage()
  }

  var rng = random.new(1)
  values = List.filled_by(distinct_rows * width, _ => Int.wrap(rng.next()) >> (64 - value_bits))
  weights = List.filled_by(distinct_rows, _ => Int(rng.next() >> (64 - weight_bits)) | 1)
  names = List.filled_by(width, index => "x{index}")

  start = Clock.monotonic()
  var totals = Totals.new(names.map(name => Variable { name }))
  for index in 0..rows {
    row = index % distinct_rows
    totals.add(values[row * width..(row + 1) * width], weights[row])
  }

  sums = totals.sums()
  added = Clock.monotonic()
  fit = sums.regress(names[width - 1], names[..width - 1])
  solved = Clock.monotonic()

  Console.print("residual sum of squares: {fit.residual_sum_of_squares.round(0)}")
  Console.print("{(added - start).micros() * 1000 / rows} ns a row, and {solved - added} to solve")
  0
}

fn usage() -> u8 {
  Log.line("usage: bench ROWS VARIABLES VALUE_BITS WEIGHT_BITS")
  2
}
