// The words that the claims about totals are written in. None of this is built.

// Two columns, which may be the same one. Column 0 is the constant 1, and the variables follow it.
pub spec data Pair { later: Int, earlier: Int } where 0 <= earlier <= later

pub spec fn Pair.of_columns(a: Int, b: Int) -> Pair {
  Pair { later: max(max(a, b), 0), earlier: max(min(a, b), 0) }
}

pub spec fn Pair.joins(self, a: Int, b: Int) -> Bool {
  @later == max(a, b) and @earlier == min(a, b)
}

// Where a pair is in the lower triangle of a matrix, if that's listed a row at a time.
pub spec fn Pair.index(self) -> Int { triangle(@later) + @earlier }

pub spec fn Pair.at(index: Int) -> Pair {
  claim index < 0 or result.index() == index

  if index <= 0 { return Pair { later: 0, earlier: 0 } }
  last = Pair.at(index - 1)
  if last.earlier < last.later {
    Pair { ..last, earlier: last.earlier + 1 }
  } else {
    Pair { later: last.later + 1, earlier: 0 }
  }
}

// How many pairs this many columns have.
pub spec fn triangle(columns: Int) -> Int {
  opaque

  claim result >= 0
  claim if columns >= 0 { 2 * result == columns * (columns + 1) }

  if columns <= 0 { 0 } else { triangle(columns - 1) + columns }
}

// No two rows of the triangle overlap, so each pair has an index of its own.
pub proof fn triangle_grows(a: Int, b: Int) {
  about triangle(a), triangle(b)
  claim if 0 <= a < b { triangle(a) + a < triangle(b) }
}

// A row's value in one column.
pub spec fn value_at(values: [Int], column: Int) -> Int {
  if column == 0 { 1 } else { values.get(column - 1) else 0 }
}

// What a row adds to a pair's total.
pub spec fn share(values: [Int], weight: Int, pair: Pair) -> Int {
  weight * value_at(values, pair.later) * value_at(values, pair.earlier)
}

// A row that was added, or with a negative weight, one that was withdrawn.
pub spec data Change { values: List<Int>, weight: Int }

// The sum of weight * one value * the other, in numbers that have no limit.
pub spec fn exact_total(changes: [Change], pair: Pair) -> Int {
  changes.sum(change => share(change.values, change.weight, pair))
}

// The rows that were added, less those withdrawn. A row of weight 0 isn't counted.
pub spec fn row_count(changes: [Change]) -> Int {
  changes.sum(change => if change.weight > 0 { 1 } else if change.weight < 0 { -1 } else { 0 })
}

// What a text said when it was loaded, and how many changes that counts as.
pub spec data Opening { rows: Int, totals: List<Int>, changes: Int }

pub spec fn Opening.total(self, pair: Pair) -> Int { @totals.get(pair.index()) else 0 }

pub proof fn product_is_within(a: Int, b: Int, a_limit: Int, b_limit: Int) {
  require -a_limit <= a <= a_limit, -b_limit <= b <= b_limit
  claim -a_limit * b_limit <= a * b <= a_limit * b_limit
}

// No row moves a total by more than 2^189.
pub proof fn share_is_within(values: [Int], weight: Int) {
  require weight.abs() <= 1 << 63, every value in values { value.abs() <= 1 << 63 }
  claim every pair: Pair { share(values, weight, pair).abs() <= 1 << 189 } by {
    product_is_within(weight, value_at(values, pair.later), 1 << 63, 1 << 63)
    product_is_within(
      weight * value_at(values, pair.later),
      value_at(values, pair.earlier),
      1 << 126,
      1 << 63,
    )
  }
}
