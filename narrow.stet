// The fast path, for rows whose values have up to 29 bits and whose weight has up to 27. A row can
// also have a few larger values, its *outliers*, whose products go straight to the totals.
//
// Rows wait in a block, as 32-bit cells. A full block's products go to running sums of a word or
// two, which are only carried into the totals once in thousands of rows.

import masks
import ./limits { Limits, chunk, is_narrow }
import ./products { Products }
import ./running { Running, margin }
import ./tiles { block_rows, weight_bits }

// With more outliers than one in this many values, a row is quicker in block.stet.
const values_per_outlier = 8

pub type Narrow {
  // A row has a cell for the constant, then one for each variable, and then zeros.
  stride: Size,
  cells: List<i32>,
  weights: [i32; block_rows] = [0; block_rows],
  size: Size = 0,
  limits: Limits,
  running: Running,
}
  claim every weight in @weights { Int(weight).abs() < 1 << weight_bits }

pub fn Narrow.new(width: Size) -> Narrow {
  stride = (width + 1).round_up(chunk)
  var cells = List.filled(block_rows * stride + 2 * margin, i32(0))
  for row in 0..block_rows { cells[margin + row * stride] = 1 }
  Narrow { stride, cells, limits: Limits.new(width), running: Running.new([:small]) }
}

// Returns false, and adds nothing, if the row isn't narrow. A negative weight takes it away.
pub inline fn Narrow.push(edit self, values: [Int], weight: Int, edit products: Products) -> Bool {
  start = margin + @size * @stride + 1
  is_in_range = @limits.copy_row(values, edit @cells[start..start + values.size])
    and -@limits.weight < weight < @limits.weight
  if not is_in_range and not @admit(values, weight, edit products) { return false }
  @keep_row(i32(weight), edit products)
  true
}

// Adds another block's rows, and its running sums.
pub fn Narrow.merge(edit self, other: Narrow, edit products: Products) {
  @running.merge(other.running, edit products)
  @limits.allow_all(other.limits)
  for row in 0..other.size {
    @cells[margin..].chunk(@size, @stride).copy_from(other.cells[margin..].chunk(row, @stride))
    @keep_row(other.weights[row], edit products)
  }
}

// Adds everything that's been pushed and not yet carried.
pub fn Narrow.finish(take self, edit products: Products) {
  if @size > 0 { @add_block(edit products) }
  @running.add_to(edit products)
}

inline fn Narrow.keep_row(edit self, weight: i32, edit products: Products) {
  proved require Int(weight).abs() < 1 << weight_bits

  @weights[@size] = weight
  @size += 1
  if @size == block_rows { @add_block(edit products) }
}

// Deals with the latest row's values that were out of range. The limits grow to allow the narrow
// ones. Every product with an outlier in it is added now, which leaves 0 in the outlier's cell.
// Returns false, and adds nothing, if an outlier is too large for that, or there are too many.
simd fn Narrow.admit(edit self, values: [Int], weight: Int, edit products: Products) -> Bool {
  claim if result { weight.abs() < 1 << weight_bits }

  if not -(1 << weight_bits) < weight < 1 << weight_bits { return false }
  @limits.allow_weight(weight)
  var outliers = List<(Size, Int)>()
  for start in 0..values.size by 64 {
    var strays = @limits.strays(values, start)
    while strays != 0 {
      index = start + masks.first_set_bit(strays)
      strays = masks.clear_first_set_bit(strays)
      if is_narrow(values[index]) {
        @limits.allow(index, values[index])
      } else {
        if outliers.size == values.size / values_per_outlier { return false }
        outliers.push((index + 1, values[index].checked_mul(weight) else return false))
      }
    }
  }

  edit cells = @cells[margin..].chunk(@size, @stride)
  for (column, _) in outliers { cells[column] = 0 }
  for position, (column, weighted) in outliers {
    products.add_multiples(column, weighted, cells)
    for (other, _) in outliers[..position + 1] {
      products.add(column, other, i128(weighted) * values[other - 1])
    }
  }

  true
}

fn Narrow.add_block(edit self, edit products: Products) {
  if @limits.new_kinds() is some(kinds) { @running.adopt(kinds, edit products) }
  were_sparse = @running.add_block(@cells, @stride, @weights[..@size], edit products)
  if not were_sparse { @limits.end_flags() }
  @size = 0
}
