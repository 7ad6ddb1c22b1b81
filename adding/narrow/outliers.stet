// The few values in a narrow row that are too large for the floats. Their products go straight to
// the totals.

import masks

part proofs/outliers

import ../../common/model { Pair, share, value_at }
import ../products { Products, multiple }
import ./limits { Limits, is_narrow }
import ./tiles { value_bits, weight_bits }

// With more outliers than one in this many values, a row is quicker on the general path.
const values_per_outlier = 8

// A column, and its value times the row's weight.
pub type Outlier { column: Size, weighted: Int }

spec fn is_outlier(value: Int) -> Bool { not -(1 << value_bits) <= value < 1 << value_bits }

pub spec fn without_outliers(values: [Int]) -> [Int] {
  values.map(value => if is_outlier(value) { 0 } else { value })
}

// Returns a row's outliers, and grows the limits to allow the rest of it. Returns none if the row
// isn't narrow.
internal inline fn find_outliers(
  edit limits: Limits,
  values: [Int],
  weight: Int,
) -> List<Outlier>? {
  proved require values.size == limits.width()
  claim limits.grew_from(old limits)
  claim if result is some(found) {
    are_outliers(found, values, weight, values.size)
      and limits.allows_row(without_outliers(values), weight)
  }

  if not -(1 << weight_bits) < weight < 1 << weight_bits { return none }
  limits.allow_weight(weight)
  var outliers = List<Outlier>()
  for start in 0..values.size by 64 {
    var strays = limits.strays(values, start)
    spec var from = 0
    while strays != 0 {
      invariant limits.grew_from(old limits) and weight.abs() < limits.weight and 0 <= from <= 64
      invariant are_outliers(outliers, values, weight, start + from)
        and allows_narrow(limits, values, start + from)
      invariant every bit in 0..64 {
        if has_bit(strays, bit) {
          bit >= from
        } else {
          bit < from
            or start + bit >= values.size
            or limits.allows(start + bit, values[start + bit])
        }
      }

      index = start + masks.first_set_bit(strays)
      prove every at in start + from..min(index, values.size) {
        not has_bit(strays, at - start) and limits.allows(at, values[at])
      }

      strays = masks.clear_first_set_bit(strays)
      if is_narrow(values[index]) {
        limits.allow(index, values[index])
      } else {
        if outliers.size == values.size / values_per_outlier { return none }
        outliers.push(Outlier {
          column: index + 1,
          weighted: try values[index].checked_mul(weight),
        })
      }

      spec from = index - start + 1
    }
  }

  outliers
}

// Moves a row's outliers from its cells to the totals.
internal inline fn take_outliers(
  edit cells: [i32],
  outliers: [Outlier],
  values: [Int],
  weight: ProofOnly<Int>,
  edit products: Products,
) {
  spec kept = without_outliers(values)

  proved require are_outliers(outliers, values, weight, values.size) and cells.size > values.size
  proved require every column, cell in cells { cell == i32.wrap(value_at(values, column)) }
  claim every column, cell in cells { cell == value_at(kept, column) }
  claim every pair: Pair {
    products.total(pair)
      == (old products).total(pair) + share(values, weight, pair) - share(kept, weight, pair)
  }

  for position, outlier in outliers {
    invariant every column, cell in cells {
      cell == if is_listed(outliers, position, column) { 0 } else { (old cells)[column] }
    }

    cells[outlier.column] = 0
  }

  prove every column, cell in cells { cell == value_at(kept, column) }
  for position, outlier in outliers {
    invariant every pair: Pair {
      products.total(pair)
        == (old products).total(pair) + outliers_share(outliers, position, values, weight, pair)
    }

    spec before = products
    products.add_multiples(outlier.column, outlier.weighted, cells)
    spec partway = products
    for count, other in outliers[..position + 1] {
      invariant every pair: Pair {
        products.total(pair)
          == partway.total(pair) + with_outliers(outlier, outliers, count, values, pair)
      }

      products.add(outlier.column, other.column, i128(outlier.weighted) * values[other.column - 1])
    }

    prove every pair: Pair {
      products.total(pair)
        == (old products).total(pair) + outliers_share(outliers, position + 1, values, weight, pair)
    } by {
      outlier_is_added(outliers, position, values, weight, cells, pair)
    }
  }

  prove every pair: Pair {
    outliers_share(outliers, outliers.size, values, weight, pair)
      == share(values, weight, pair) - share(kept, weight, pair)
  }
}
