// Why a row's outliers add just what the rest of it leaves out.

part of outliers

spec fn allows_narrow(limits: Limits, values: [Int], count: Int) -> Bool {
  every index in 0..min(count, values.size) {
    is_outlier(values[index]) or limits.allows(index, values[index])
  }
}

// These are all the outliers among the first `count` values, in order.
pub spec fn are_outliers(outliers: [Outlier], values: [Int], weight: Int, count: Int) -> Bool {
  (every outlier in outliers {
    1 <= outlier.column <= min(count, values.size)
      and is_outlier(values[outlier.column - 1])
      and outlier.weighted == weight * values[outlier.column - 1]
  })
    and (every j in 0..outliers.size {
      every i in 0..j { outliers[i].column < outliers[j].column }
    })
    and every index in 0..min(count, values.size) {
      if is_outlier(values[index]) { is_listed(outliers, outliers.size, index + 1) }
    }
}

spec fn is_listed(outliers: [Outlier], count: Int, column: Int) -> Bool {
  any at in 0..min(count, outliers.size) { outliers[at].column == column }
}

// A column's value if it's one of the first `count` outliers, and otherwise 0.
spec fn listed_value(outliers: [Outlier], count: Int, values: [Int], column: Int) -> Int {
  if is_listed(outliers, count, column) { value_at(values, column) } else { 0 }
}

// What one outlier's products with the first `count` of them add to a pair's total.
spec fn with_outliers(
  outlier: Outlier,
  outliers: [Outlier],
  count: Int,
  values: [Int],
  pair: Pair,
) -> Int {
  other = pair.later + pair.earlier - outlier.column
  if pair.joins(outlier.column, other) {
    outlier.weighted * listed_value(outliers, count, values, other)
  } else {
    0
  }
}

// How much more a row adds to a pair's total once its first `count` outliers are put back.
spec fn outliers_share(
  outliers: [Outlier],
  count: Int,
  values: [Int],
  weight: Int,
  pair: Pair,
) -> Int {
  opaque

  claim count > 0 or result == 0

  kept = without_outliers(values)
  later = value_at(kept, pair.later) + listed_value(outliers, count, values, pair.later)
  earlier = value_at(kept, pair.earlier) + listed_value(outliers, count, values, pair.earlier)
  weight * later * earlier - share(kept, weight, pair)
}

proof fn outlier_is_added(
  outliers: [Outlier],
  position: Int,
  values: [Int],
  weight: Int,
  cells: [i32],
  pair: Pair,
) {
  spec outlier = outliers[position]

  require 0 <= position < outliers.size, are_outliers(outliers, values, weight, values.size)
  require cells.size > values.size,
    every column, cell in cells { cell == value_at(without_outliers(values), column) }

  claim outliers_share(outliers, position + 1, values, weight, pair)
    == outliers_share(outliers, position, values, weight, pair)
      + multiple(pair, outlier.column, outlier.weighted, cells, cells.size)
      + with_outliers(outlier, outliers, position + 1, values, pair)
}
