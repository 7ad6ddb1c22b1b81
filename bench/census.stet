// Runs a census-sized job through the built package: five million rows of values of every width.

import big { Integer }
import exactfit { Totals, Variable }
import parallel
import random

const distinct_rows = 1009
const passes = 5000
const batch_count = 8

// Nine free variables, one that's a combination of two of them, and a response.
const free_bits = [1, 8, 27, 28, 29, 40, 55, 56, 64]
const names: List<Text> = ["a", "b", "c", "d", "e", "f", "g", "h", "i", "net", "y"]

data Row { values: List<Int>, weight: Int }

fn make_rows() -> List<Row> {
  var rng = random.new(2027)
  List.filled_by(distinct_rows, _ => {
    var values = free_bits.map(bits => Int.wrap(rng.next()) >> (64 - bits))
    values.push(values[5] - 3 * values[2])
    values.push(11 + 2 * values[1] - values[6])
    Row { values, weight: Int(rng.next() >> rng.between(1, 62)) }
  })
}

fn total(rows: [Row], times: Int) -> Totals {
  var totals = Totals.new(names.map(name => Variable { name }))
  for _ in 0..times {
    for row in rows { totals.add(row.values, row.weight) }
  }

  totals
}

fn check(holds: Bool, what: Str) {
  if not holds { panic("expected that {what}") }
}

fn main() {
  rows = make_rows()
  var totals = total(rows, passes)
  single = totals.sums()
  for a, first in names {
    for b, second in names {
      var plain = Integer.from_int(0)
      for row in rows {
        plain =
          plain.add(Integer.from_int(row.weight).mul_int(row.values[a]).mul_int(row.values[b]))
      }

      check(
        single.sum_of_products(first, second).numerator == plain.mul_int(passes),
        "totals are exact",
      )
    }
  }

  var merged = total(rows, 0)
  for batch in parallel.filled_by(batch_count, _ => total(rows, passes / batch_count)) {
    merged.merge(batch)
  }

  check(merged.sums() == single, "merged batches equal a single pass")

  fit = single.regress("y", names[..10])
  expected = "(intercept): 11\na: 0\nb: 2\nc: 0\nd: 0\ne: 0\nf: 0\ng: -1\nh: 0\ni: 0\n"
    + "dropped: net = -3 * c + f"
  check(fit.report(0) == expected, "the planted coefficients and relation are found")
  check(fit.residual_sum_of_squares.numerator.is_zero(), "the fit is exact")

  for _ in 0..passes {
    for row in reverse rows { totals.withdraw(row.values, row.weight) }
  }

  check(totals.sums() == total(rows, 0).sums(), "withdrawing every row leaves nothing")
}
