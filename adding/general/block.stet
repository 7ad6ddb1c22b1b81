// Multiplies rows of any size, in integers. They wait in a *block*, and a whole block's products
// are added to the totals at once.

part proofs/block

import ../../common/model { Pair, share, value_at }
import ../../common/vector { lanes }
import ../products { Products, pair_count, wide_total }
import ../wide { Wide, base, place_value }
import ./digits {
  Digits, Label, Plane, Position, Span, adds_column, are_digits, block_rows, digit_product,
  span_for,
}

// The planes that are multiplied together in registers.
const tile_height = 2
const tile_width = 4

// The padding keeps a row's values from all falling in the same two sets of the cache.
type Column = [Int; block_rows + 8]

// Unused rows have a weight of 0, so whatever values they hold add nothing.
pub type Block { columns: List<Column>, weights: Plane, size: Size, scratch: Scratch }
  claim @size < block_rows and every row in @size..block_rows { @weights[row] == 0 }
  claim @columns.size > 0 and every row in 0..block_rows { @columns[0][row] == 1 }

// What the rows that are waiting will add to a pair's total.
pub spec fn Block.total(self, pair: Pair) -> Int { rows_total(@columns, @weights, pair, @size) }

spec fn rows_total(columns: [Column], weights: Plane, pair: Pair, count: Int) -> Int {
  if not 0 < count <= block_rows { return 0 }
  row = count - 1
  rows_total(columns, weights, pair, row)
    + weights[row] * cell(columns, pair.later, row) * cell(columns, pair.earlier, row)
}

spec fn cell(columns: [Column], column: Int, row: Int) -> Int {
  if 0 <= column < columns.size and 0 <= row < block_rows { columns[column][row] } else { 0 }
}

// Space that's reused from one block to the next.
type Scratch { plain: Digits, weighted: Digits, spans: List<Span> }

fn Scratch.new() -> Scratch {
  Scratch { plain: Digits.new(), weighted: Digits.new(), spans: [] }
}

pub fn Block.new(variables: Size) -> Block {
  claim every pair: Pair { result.total(pair) == 0 }

  columns = List<Column>.filled(variables + 1, [1; block_rows + 8])
  Block { columns, weights: [0; block_rows], size: 0, scratch: Scratch.new() }
}

// How many variables a row has.
pub fn Block.width(self) -> Size { @columns.size - 1 }

// A negative weight takes the row away.
pub fn Block.push(edit self, values: [Int], weight: Int, edit products: Products) {
  require values.size + 1 == @columns.size
  claim products.columns == old products.columns
  claim every pair: Pair {
    products.total(pair) + @total(pair)
      == (old products).total(pair) + (old self).total(pair) + share(values, weight, pair)
  }

  row = @size
  for index, value in values { @columns[index + 1][row] = value }
  @keep_row(weight, edit products)
}

// Takes in the rows that are waiting in another block.
pub fn Block.merge(edit self, other: Block, edit products: Products) {
  require other.columns.size == @columns.size
  claim products.columns == old products.columns
  claim every pair: Pair {
    products.total(pair) + @total(pair)
      == (old products).total(pair) + (old self).total(pair) + other.total(pair)
  }

  for row in 0..other.size {
    invariant every pair: Pair {
      products.total(pair) + @total(pair)
        == (old products).total(pair)
          + (old self).total(pair)
          + rows_total(other.columns, other.weights, pair, row)
    }

    at = @size
    for index in 1..@columns.size { @columns[index][at] = other.columns[index][row] }
    @keep_row(other.weights[row], edit products)
  }
}

// Counts the row whose values have been put in the next cells.
inline fn Block.keep_row(edit self, weight: Int, edit products: Products) {
  claim @columns == old @columns and products.columns == old products.columns
  claim every pair: Pair {
    products.total(pair) + @total(pair)
      == (old products).total(pair)
        + (old self).total(pair)
        + weight * cell(@columns, pair.later, old @size) * cell(@columns, pair.earlier, old @size)
  }

  @weights[@size] = weight
  @size += 1
  if @size == block_rows {
    @scratch.add_products(@columns, @weights, edit products.wides())
    @weights.fill(0)
    @size = 0
  }
}

// Adds the products of the rows that are still waiting.
pub fn Block.add_to(self, edit products: Products) {
  claim products.columns == old products.columns
  claim every pair: Pair {
    products.total(pair) == (old products).total(pair) + @total(pair)
  }

  var scratch = Scratch.new()
  if @size > 0 {
    scratch.add_products(@columns, @weights, edit products.wides())
  }
}

// For each pair of columns, adds weight * one value * the other to its total, for every row.
fn Scratch.add_products(edit self, columns: [Column], weights: Plane, edit totals: [Wide]) {
  require totals.size == pair_count(columns.size)
  claim every pair: Pair {
    wide_total(totals, pair)
      == wide_total(old totals, pair) + rows_total(columns, weights, pair, block_rows)
  }

  @plain.clear()
  @weighted.clear()
  @spans.clear()
  for index, column in columns {
    invariant @plain.ends_by(index) and @spans.size == index
    invariant has_columns(@plain, @spans, columns)

    spec before = @plain
    span = @plain.push(index, column[..block_rows])
    proof adds_column(@plain, before, index, span)
    @spans.push(span)
  }

  // The weights come after every column, so no pair includes them.
  spec unweighted = @plain
  weight_span = @plain.push(columns.size, weights)
  proof adds_column(@plain, unweighted, columns.size, weight_span)
  prove has_columns(@plain, @spans, columns)
  for index, span in @spans {
    invariant every at: Position {
      @weighted.value(at)
        == if at.column < index { weights[at.row] * cell(columns, at.column, at.row) } else { 0 }
    }

    spec before = @weighted
    @weighted.push_product(index, @plain, weight_span, span)
    proof adds_column(
      @weighted,
      before,
      index,
      span_for(before.labels.size, weight_span.bits + span.bits),
    )
  }

  @weighted.pad(tile_height)
  @plain.pad(tile_width)
  multiply(@weighted, @plain, edit totals)
  prove every pair: Pair {
    digit_total(@weighted, @plain, pair, @weighted.labels.size, block_rows)
      == rows_total(columns, weights, pair, block_rows)
  } by {
    digits_give_total(@weighted, @plain, columns, weights, pair, block_rows)
  }
}

// Multiplies each weighted column's digits by those of the plain columns up to and including it.
fn multiply(weighted: Digits, plain: Digits, edit totals: [Wide]) {
  claim every pair: Pair {
    wide_total(totals, pair)
      == wide_total(old totals, pair)
        + digit_total(weighted, plain, pair, weighted.labels.size, block_rows)
  }

  for top in 0..weighted.labels.size by tile_height {
    invariant every pair: Pair {
      wide_total(totals, pair)
        == wide_total(old totals, pair)
          + digit_total(weighted, plain, pair, min(top, weighted.labels.size), block_rows)
    }

    multiply_band(weighted, top, plain, edit totals)
  }
}

// Does that for the weighted planes of one row of tiles.
inline fn multiply_band(weighted: Digits, top: Size, plain: Digits, edit totals: [Wide]) {
  claim every pair: Pair {
    wide_total(totals, pair)
      == wide_total(old totals, pair) + band_total(weighted, top, plain, plain.labels.size, pair)
  }

  lefts = weighted.labels[top..].first_items(tile_height)
  last_column = lefts[lefts.size - 1].column
  for start in 0..plain.labels.size by tile_width {
    // The tiles to the left of this one have been added.
    invariant every pair: Pair {
      wide_total(totals, pair)
        == wide_total(old totals, pair)
          + band_total(weighted, top, plain, min(start, plain.labels.size), pair)
    }

    rights = plain.labels[start..].first_items(tile_width)
    if rights[0].column > last_column {
      proof later_columns_add_nothing(weighted, top, plain, start, plain.labels.size)
      proof later_columns_add_nothing(weighted, top + 1, plain, start, plain.labels.size)
      break
    }

    sums = multiply_tile(
      weighted.planes[top..top + tile_height],
      plain.planes[start..start + tile_width],
    )

    spec before = totals
    for i in 0..lefts.size {
      invariant every pair: Pair {
        wide_total(totals, pair)
          == wide_total(before, pair)
            + tile_total(weighted, top, i, plain, start, start + rights.size, pair)
      }

      spec earlier = totals
      add_sums(lefts[i], rights, sums[i], edit totals)
      prove every pair: Pair {
        wide_total(totals, pair)
          == wide_total(earlier, pair)
            + run_total(weighted, top + i, plain, start, start + rights.size, pair)
      } by {
        sums_give_run(weighted, top + i, plain, start, rights, sums[i], pair, rights.size)
      }
    }
  }
}

// Adds one weighted plane's dot products to the totals of their pairs.
inline fn add_sums(left: Label, rights: [Label], sums: [Int], edit totals: [Wide]) {
  claim every pair: Pair {
    wide_total(totals, pair)
      == wide_total(old totals, pair) + placed(left, rights, sums, pair, rights.size)
  }

  first = pair_count(left.column)
  for j, right in rights {
    invariant every pair: Pair {
      wide_total(totals, pair) == wide_total(old totals, pair) + placed(left, rights, sums, pair, j)
    }

    if right.column > left.column { continue }
    totals[first + right.column].add_at(left.place + right.place, sums[j])
  }
}

// Returns the dot product of each left plane with each right one. Each is 2^8 products of at most
// 2^54, so none wraps.
simd fn multiply_tile(lefts: [Plane], rights: [Plane]) -> [[Int; tile_width]; tile_height] {
  require lefts.size == tile_height, rights.size == tile_width
  proved require (every plane in lefts { are_digits(plane) })
    and every plane in rights { are_digits(plane) }
  claim every i in 0..tile_height {
    every j in 0..tile_width { result[i][j] == dot(lefts[i], rights[j], block_rows) }
  }

  var partial = [[[0; lanes]; tile_width]; tile_height]
  for step in 0..block_rows / lanes {
    for i in 0..tile_height {
      for j in 0..tile_width {
        invariant every a in 0..tile_height {
          every b in 0..tile_width {
            is_partial(
              partial[a][b],
              lefts[a],
              rights[b],
              if a < i or (a == i and b < j) { step + 1 } else { step },
            )
          }
        }

        add_lanes(edit partial[i][j], lefts[i], rights[j], step)
      }
    }
  }

  var sums = [[0; tile_width]; tile_height]
  for i in 0..tile_height {
    for j in 0..tile_width {
      invariant every a in 0..tile_height {
        every b in 0..tile_width {
          if a < i or (a == i and b < j) { sums[a][b] == dot(lefts[a], rights[b], block_rows) }
        }
      }

      sums[i][j] = lane_sum(partial[i][j])
    }
  }

  sums
}

// Adds the next eight rows' products, one to each lane.
inline fn add_lanes(edit partial: [Int; lanes], left: Plane, right: Plane, step: Size) {
  proved require are_digits(left) and are_digits(right) and step < block_rows / lanes
  proved require is_partial(partial, left, right, step)
  claim is_partial(partial, left, right, step + 1)

  for lane in 0..lanes {
    invariant every at in 0..lanes {
      partial[at]
        == (old partial)[at]
          + if at < lane { left[lanes * step + at] * right[lanes * step + at] } else { 0 }
    }

    row = lanes * step + lane
    partial[lane] = partial[lane] +% digit_product(left[row], right[row])
  }
}

inline fn lane_sum(partial: [Int; lanes]) -> Int {
  proved require every sum in partial { sum.abs() <= block_rows / lanes * base * base }
  claim result == lanes_total(partial)

  var sum = 0
  for lane in 0..lanes { sum = sum +% partial[lane] }
  sum
}
