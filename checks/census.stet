// Runs two census-sized jobs through the built package, of five million rows each. One has values
// of every width, and the other has a survey's amounts, counts and indicators.

import big { Integer }
import exactfit { Totals, Variable }
import parallel
import random

const distinct_rows = 1009
const passes = 5000
const batch_count = 8

data Row { values: List<Int>, weight: Int }

// The last variable is the response, and the report is that of its regression on the others.
data Job { names: List<Text>, rows: List<Row>, report: Text }

// Nine free variables, one that's a combination of two of them, and a response.
fn general_job() -> Job {
  var rng = random.new(2027)
  rows = List.filled_by(distinct_rows, _ => {
    var values = [1, 8, 27, 28, 29, 40, 55, 56, 64].map(bits => Int.wrap(rng.next()) >> (64 - bits))
    values.push(values[5] - 3 * values[2])
    values.push(11 + 2 * values[1] - values[6])
    Row { values, weight: Int(rng.next() >> rng.between(1, 62)) }
  })

  Job {
    names: ["a", "b", "c", "d", "e", "f", "g", "h", "i", "net", "y"],
    rows,
    report: "(intercept): 11\na: 0\nb: 2\nc: 0\nd: 0\ne: 0\nf: 0\ng: -1\nh: 0\ni: 0\n"
      + "dropped: net = -3 * c + f",
  }
}

// Amounts with a few outliers take turns with counts. Then come 30 indicators, and a response.
fn survey_job() -> Job {
  var rng = random.new(2028)
  rows = List.filled_by(distinct_rows, _ => {
    var values = List.filled_by(38, index => {
      bits = if index % 2 == 1 { 11 } else if rng.below(200) == 0 { 40 } else { 30 }
      Int.wrap(rng.next()) >> (64 - bits)
    })

    industry = rng.below(30)
    values.append(List.filled_by(30, index => Int(index == industry)))
    values.push(11 + 2 * values[1] - values[6] + 5 * values[40])
    Row { values, weight: rng.below(1 << 22) }
  })

  names = List.filled_by(69, index => "x{index}")
  planted = Map.of_pairs([(1, 2), (6, -1), (40, 5)])
  terms = List.filled_by(67, index => "{names[index]}: {planted.get(index) else 0}\n").join("")
  report = "(intercept): 11\n{terms}dropped: x67 = 1 - {names[38..67].join(" - ")}"
  Job { names, rows, report }
}

fn Job.total(self, times: Int) -> Totals {
  var totals = Totals.new(@names.map(name => Variable { name }))
  for _ in 0..times {
    for row in @rows { totals.add(row.values, row.weight) }
  }

  totals
}

fn check(holds: Bool, what: Str) {
  if not holds { panic("expected that {what}") }
}

fn run(job: Job) {
  (names, rows) = (job.names[..], job.rows[..])
  var totals = job.total(passes)
  single = totals.sums()
  for a, first in names {
    for b, second in names {
      var plain = Integer.from_int(0)
      for row in rows {
        plain =
          plain.add(Integer.from_int(row.weight).mul_int(row.values[a]).mul_int(row.values[b]))
      }

      check(
        single.sum_of_products(first, second).numerator == plain.mul_int(passes),
        "totals are exact",
      )
    }
  }

  var merged = job.total(0)
  for batch in parallel.filled_by(batch_count, _ => job.total(passes / batch_count)) {
    merged.merge(batch)
  }

  check(merged.sums() == single, "merged batches equal a single pass")

  fit = single.regress(names[names.size - 1], names[..names.size - 1])
  check(fit.report(0) == job.report, "the planted coefficients and relation are found")
  check(fit.residual_sum_of_squares.numerator.is_zero(), "the fit is exact")

  for _ in 0..passes {
    for row in reverse rows { totals.withdraw(row.values, row.weight) }
  }

  check(totals.sums() == job.total(0).sums(), "withdrawing every row leaves nothing")
}

fn main() {
  run(general_job())
  run(survey_job())
}
