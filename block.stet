// The path for rows of any size. They wait in a block, and a whole block's products are added to
// the totals at once.

import ./digits { Digits, Plane, Span, block_rows, digit_product }
import ./products { pair_count }
import ./wide { Wide }

// The planes that are multiplied together in registers.
const tile_height = 2
const tile_width = 4
const lanes = 8

// The padding keeps a row's values from all falling in the same two sets of the cache.
type Column = [Int; block_rows + 8]

// Unused rows have a weight of 0, so whatever values they hold add nothing.
pub type Block { columns: List<Column>, weights: Plane, size: Size, scratch: Scratch }

// Space that's reused from one block to the next.
type Scratch { plain: Digits, weighted: Digits, spans: List<Span> }

fn Scratch.new() -> Scratch {
  Scratch { plain: Digits.new(), weighted: Digits.new(), spans: [] }
}

pub fn Block.new(variables: Size) -> Block {
  columns = List<Column>.filled(variables + 1, [1; block_rows + 8])
  Block { columns, weights: [0; block_rows], size: 0, scratch: Scratch.new() }
}

// A negative weight takes the row away.
pub fn Block.push(edit self, values: [Int], weight: Int, edit totals: [Wide]) {
  require values.size + 1 == @columns.size

  row = @size
  for index, value in values { @columns[index + 1][row] = value }
  @weights[row] = weight
  @size += 1
  if @size == block_rows {
    @scratch.add_products(@columns, @weights, edit totals)
    @weights.fill(0)
    @size = 0
  }
}

// Adds the products of the rows that are still waiting.
pub fn Block.add_to(self, edit totals: [Wide]) {
  var scratch = Scratch.new()
  if @size > 0 { scratch.add_products(@columns, @weights, edit totals) }
}

// For each pair of columns, adds weight * one value * the other to its total, for every row.
fn Scratch.add_products(edit self, columns: [Column], weights: Plane, edit totals: [Wide]) {
  require totals.size == pair_count(columns.size)

  @plain.clear()
  @weighted.clear()
  @spans.clear()
  for index, column in columns {
    invariant @plain.ends_by(index) and @spans.size == index
    invariant every span in @spans { @plain.has_factor(span) }

    @spans.push(@plain.push(index, column[..block_rows]))
  }

  // The weights come after every column, so no pair includes them.
  weight_span = @plain.push(columns.size, weights)
  for index, span in @spans {
    invariant @weighted.ends_by(index)

    @weighted.push_product(index, @plain, weight_span, span)
  }

  @weighted.pad(tile_height)
  @plain.pad(tile_width)
  multiply(@weighted, @plain, edit totals)
}

// Multiplies each weighted column's digits by those of the plain columns up to and including it.
fn multiply(weighted: Digits, plain: Digits, edit totals: [Wide]) {
  for top in 0..weighted.labels.size by tile_height {
    lefts = weighted.labels[top..].first_items(tile_height)
    last_column = lefts[lefts.size - 1].column
    for start in 0..plain.labels.size by tile_width {
      rights = plain.labels[start..].first_items(tile_width)
      if rights[0].column > last_column { break }

      sums = multiply_tile(
        weighted.planes[top..top + tile_height],
        plain.planes[start..start + tile_width],
      )

      for i, left in lefts {
        edit row = totals[pair_count(left.column)..]
        for j, right in rights {
          if right.column > left.column { break }
          row[right.column].add_at(left.place + right.place, sums[i][j])
        }
      }
    }
  }
}

// Returns the dot product of each left plane with each right one. Each is 2^8 products of at most
// 2^54, so none wraps.
simd fn multiply_tile(lefts: [Plane], rights: [Plane]) -> [[Int; tile_width]; tile_height] {
  require lefts.size == tile_height, rights.size == tile_width

  var partial = [[[0; lanes]; tile_width]; tile_height]
  for row in 0..block_rows by lanes {
    for i in 0..tile_height {
      for j in 0..tile_width {
        for lane in 0..lanes {
          product = digit_product(lefts[i][row + lane], rights[j][row + lane])
          partial[i][j][lane] = partial[i][j][lane] +% product
        }
      }
    }
  }

  var sums = [[0; tile_width]; tile_height]
  for i in 0..tile_height {
    for j in 0..tile_width {
      for lane in 0..lanes { sums[i][j] = sums[i][j] +% partial[i][j][lane] }
    }
  }

  sums
}
