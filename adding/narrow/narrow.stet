// The narrow path, which is the fast one. It takes rows whose values have up to 29 bits and whose
// weight has up to 27. A row can also have a few larger values, its *outliers*, whose products go
// straight to the totals.
//
// Rows wait in a *strip*, as 32-bit *cells*. A full strip's products go to running sums of a word
// or two, which are only carried into the totals once in thousands of rows.

part proofs/narrow

import ../../common/model { Change, Pair, exact_total, share, value_at }
import ../../common/vector { vector_cells }
import ../products { Products }
import ./limits { Limits, allowed_row_suits }
import ./outliers { find_outliers, take_outliers, without_outliers }
import ./plan { suits }
import ./running { Running, cell_at, holds_row, holds_rows, margin }
import ./tiles { strip_rows }

pub type Narrow {
  // A row has a cell for the constant, then one for each variable, and then zeros.
  stride: Size,
  cells: List<i32>,
  weights: [i32; strip_rows] = [0; strip_rows],
  size: Size = 0,
  limits: Limits,
  running: Running,
  // The rows that are waiting, without their outliers.
  rows: ProofOnly<List<Change>> = proof_only([]),
}
  claim @stride == (@limits.width() + vector_cells) / vector_cells * vector_cells
    and is_framed(@cells, @stride, @limits.width())
  claim @rows.size == @size and holds_rows(@cells, @stride, @weights, @rows)
  claim every row in @rows { @limits.allows_row(row.values, row.weight) }
  claim @limits.agree_with(@running.kinds())

pub spec fn Narrow.width(self) -> Int { @limits.width() }

// What the rows that have been pushed have yet to add to a pair's total.
pub spec fn Narrow.total(self, pair: Pair) -> Int {
  exact_total(@rows, pair) + @running.total(pair)
}

// Whether the floats have been exact at every carry so far (see `Running.add_to`).
pub spec fn Narrow.was_exact(self) -> Bool { @running.was_exact }

pub spec fn Narrow.is_unused(self) -> Bool { @size == 0 and @running.is_unused() }

pub fn Narrow.new(width: Size) -> Narrow {
  claim result.width() == width and result.is_unused()
  claim every pair: Pair { result.total(pair) == 0 }

  stride = (width + 1).round_up(vector_cells)
  var cells = List.filled(strip_rows * stride + 2 * margin, i32(0))
  for row in 0..strip_rows {
    invariant every at in 0..strip_rows {
      every column in 0..stride {
        cell_at(cells, stride, at, column) == Int(at < row and column == 0)
      }
    }

    cells[margin + row * stride] = 1
  }

  Narrow { stride, cells, limits: Limits.new(width), running: Running.new([:small]) }
}

// Returns false, and adds nothing, if the row isn't narrow. A negative weight takes it away.
pub inline fn Narrow.push(edit self, values: [Int], weight: Int, edit products: Products) -> Bool {
  require @size < strip_rows
  require values.size == @limits.width()
  claim @width() == (old self).width()
  claim if @was_exact() {
    (old self).was_exact() and every pair: Pair {
      products.total(pair) + @total(pair)
        == (old products).total(pair)
          + (old self).total(pair)
          + if result { share(values, weight, pair) } else { 0 }
    }
  }

  start = margin + @size * @stride + 1
  is_in_range = @limits.copy_row(values, edit @cells[start..start + values.size])
    and -@limits.weight < weight < @limits.weight
  proof row_is_copied(old @cells, @cells, @stride, @size, values)
  proof if is_in_range {
    allowed_row_is_whole(@limits, @cells, @stride, @size, values, weight)
  }

  if not is_in_range and not @admit(values, weight, edit products) { return false }
  @keep_row(proof_only(without_outliers(values)), i32(weight), edit products)
  true
}

// Takes in the rows that are waiting in another batch's strip, and its running sums.
pub fn Narrow.merge(edit self, other: Narrow, edit products: Products) {
  claim @width() == (old self).width()
  claim if (old self).is_unused() and other.is_unused() { @is_unused() }
  claim if @was_exact() {
    (old self).was_exact() and other.was_exact() and every pair: Pair {
      products.total(pair) + @total(pair)
        == (old products).total(pair) + (old self).total(pair) + other.total(pair)
    }
  }

  @running.merge(other.running, edit products)
  @limits.allow_all(other.limits)
  for row in 0..other.size {
    invariant @width() == (old self).width() and @limits.covers(other.limits)
    invariant if @was_exact() {
      (old self).was_exact() and other.was_exact() and every pair: Pair {
        products.total(pair) + @total(pair)
          == (old products).total(pair)
            + (old self).total(pair)
            + other.running.total(pair)
            + exact_total(other.rows[..row], pair)
      }
    }

    spec before = @cells
    @cells[margin..].chunk(@size, @stride).copy_from(other.cells[margin..].chunk(row, @stride))
    proof other_rows_stay(before, @cells, @stride, @size)
    prove every column in 0..@stride {
      cell_at(@cells, @stride, @size, column) == cell_at(other.cells, @stride, row, column)
    }

    @keep_row(proof_only(other.rows[row].values), other.weights[row], edit products)
  }
}

// Adds everything that's been pushed and not yet carried, and returns whether every carry was
// exact.
pub fn Narrow.finish(take self, edit products: Products) -> ProofOnly<Bool> {
  claim if @is_unused() { result }
  claim if result {
    @was_exact() and every pair: Pair {
      products.total(pair) == (old products).total(pair) + @total(pair)
    }
  }

  if @size > 0 { @add_strip(edit products) }
  @running.add_to(edit products)
}

// Counts the row that's been put in the next cells.
inline fn Narrow.keep_row(
  edit self,
  values: ProofOnly<List<Int>>,
  weight: i32,
  edit products: Products,
) {
  proved require holds_row(@cells, @stride, @size, values) and @limits.allows_row(values, weight)
  claim @limits.covers(old @limits)
  claim if @was_exact() {
    (old self).was_exact() and every pair: Pair {
      products.total(pair) + @total(pair)
        == (old products).total(pair) + (old self).total(pair) + share(values, weight, pair)
    }
  }

  @weights[@size] = weight
  @size += 1
  @rows = proof_only(@rows + [Change { values, weight }])
  if @size == strip_rows { @add_strip(edit products) }
}

// Deals with the latest row's values that were out of range. The limits grow to allow the narrow
// ones. Every product with an outlier in it is added now, which leaves 0 in the outlier's cell.
// Returns false, and adds nothing, if an outlier is too large for that, or there are too many.
simd fn Narrow.admit(edit self, values: [Int], weight: Int, edit products: Products) -> Bool {
  spec kept = without_outliers(values)

  proved require @size < strip_rows
    and values.size == @width()
    and is_copied(@cells, @stride, @size, values)
  claim @width() == (old self).width() and identical(@running, old @running) and @rows == old @rows
  claim if result {
    holds_row(@cells, @stride, @size, kept) and @limits.allows_row(kept, weight)
  }

  claim every pair: Pair {
    products.total(pair)
      == (old products).total(pair)
        + if result { share(values, weight, pair) - share(kept, weight, pair) } else { 0 }
  }

  outliers = find_outliers(edit @limits, values, weight) else return false
  take_outliers(
    edit @cells[margin..].chunk(@size, @stride),
    outliers,
    values,
    proof_only(weight),
    edit products,
  )
  true
}

fn Narrow.add_strip(edit self, edit products: Products) {
  claim @size == 0 and @limits.covers(old @limits)
  claim if @was_exact() {
    (old self).was_exact() and every pair: Pair {
      products.total(pair) + @total(pair) == (old products).total(pair) + (old self).total(pair)
    }
  }

  if @limits.new_kinds() is some(kinds) { @running.adopt(kinds, edit products) }
  prove every row in @rows { suits(row.values, row.weight, @running.kinds()) } by {
    allowed_row_suits(@limits, @running.kinds(), row.values, row.weight)
  }

  were_sparse = @running.add_strip(@cells, @stride, @weights[..@size], @rows, edit products)
  if not were_sparse { @limits.end_flags() }
  (@size, @rows) = (0, proof_only([]))
}
