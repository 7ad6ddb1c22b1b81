// A year of a business survey: ten million rows of 60 variables in 2,000 batches, and then 50
// revisions. It prints every figure, and logs the times.
//
//     survey            merges each batch as soon as it's full
//     survey keep       keeps every batch until the last is full
//     survey parallel   does the same, but fills them on every core

import exactfit { Sums, Totals, Variable }
import parallel
import random

const amounts = 16
const counts = 10
const regions = 12
const industries = 22
const width = amounts + counts + regions + industries

const batch_count = 2000
const revisions = 50
const corrections = 500

// The same rows are added over and over, so that making them isn't timed.
const distinct_rows = 4099

data Row { values: [Int; width], weight: Int }
data Batch { first: Size, size: Size }

fn variables() -> List<Variable> {
  List.filled_by(amounts, i => Variable { name: "amount{i}", places: 2 })
    + List.filled_by(counts, i => Variable { name: "count{i}" })
    + List.filled_by(regions, i => Variable { name: "region{i}" })
    + List.filled_by(industries, i => Variable { name: "industry{i}" })
}

fn any_amount(edit rng: random.Rng) -> Int {
  if rng.below(5) == 0 { return 0 }
  digits = if rng.below(400) == 0 { rng.between(9, 12) } else { rng.between(4, 8) }
  size = rng.between(10.pow(digits - 1), 10.pow(digits) - 1)
  if rng.below(50) == 0 { -size } else { size }
}

// Amount 0 is the response, and amount 4 is the total of the three before it.
fn any_row(edit rng: random.Rng) -> Row {
  var values = [0; width]
  for i in 0..amounts { values[i] = any_amount(edit rng) }
  values[4] = values[1] + values[2] + values[3]
  for i in 0..counts { values[amounts + i] = rng.below(1000) }
  values[amounts + counts + rng.below(regions)] = 1
  values[amounts + counts + regions + rng.below(industries)] = 1
  Row { values, weight: rng.between(1_000, 2000_000) }
}

fn fill(layout: [Variable], rows: [Row], batch: Batch) -> Totals {
  var totals = Totals.new(layout, weight_places: 3), at = batch.first
  for _ in 0..batch.size {
    totals.add(rows[at].values, rows[at].weight)
    at = if at + 1 == rows.size { 0 } else { at + 1 }
  }

  totals
}

fn spreads(sums: Sums, names: [Text]) -> Text {
  var text = ""
  for index, name in names {
    text.add("{name}: {sums.mean(name).round(6)} {sums.variance(name, :sample).round(6)}")
    for other in names[..index] {
      text.add(" {sums.covariance(name, other, :sample).round(6)}")
    }

    text.add("\n")
  }

  text
}

fn main() -> u8 {
  mode = Env.args().first() else "merge"
  if mode != "merge" and mode != "keep" and mode != "parallel" {
    Log.line("usage: survey [keep | parallel]")
    return 2
  }

  var rng = random.new(2027)
  layout = variables()
  names = layout.map(variable => variable.name)
  rows = List.filled_by(distinct_rows, _ => any_row(edit rng))
  batches = List.filled_by(batch_count, index => Batch {
    first: rng.below(distinct_rows),
    size: if index % 20 == 0 { 90_000 } else { rng.between(20, 1000) },
  })

  start = Clock.monotonic()
  var year = Totals.new(layout, weight_places: 3)
  if mode == "merge" {
    for batch in batches { year.merge(fill(layout, rows, batch)) }
  } else if mode == "keep" {
    for full in batches.map(batch => fill(layout, rows, batch)) { year.merge(full) }
  } else {
    for full in parallel.map(batches, batch => fill(layout, rows, batch)) { year.merge(full) }
  }

  adding = Clock.monotonic() - start
  var revising = 0s, spreading = 0s, fitting = 0s
  for _ in 0..revisions {
    fresh = List.filled_by(corrections, _ => any_row(edit rng))
    began = Clock.monotonic()
    for row in fresh {
      stale = rows[rng.below(distinct_rows)]
      year.correct(stale.values, stale.weight, row.values, row.weight)
    }

    sums = year.sums()
    revised = Clock.monotonic()
    table = spreads(sums, names)
    spread = Clock.monotonic()
    report = sums.regress(names[0], names[1..]).report(6)
    fitting += Clock.monotonic() - spread
    spreading += spread - revised
    revising += revised - began
    Console.print("{table}{report}")
  }

  Log.line("add {adding.ms()} ms, correct {revising.ms()} ms")
  Log.line("covariances {spreading.ms()} ms, regressions {fitting.ms()} ms")
  0
}
