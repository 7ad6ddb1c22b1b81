// The weighted total of every product of two columns. Column 0 is the constant 1, so the total
// weight and each variable's sum are products too.

import big { Integer }
import masks
import ../common/model { Pair, triangle }
import ../common/vector { vector_cells }
import ./wide { Wide }

// The total for a and b is low[a][b] + low[b][a] + its `high`, or on the diagonal just one `low`.
// A carry from low to high is delayed until the low would overflow, which in most surveys is never.
// Each list only grows as it's needed, and what it lacks is 0.
pub type Products { pub readonly columns: Size, low: List<List<i128>> = [], high: List<Wide> = [] }
  claim @low.size == 0 or @low.size == @columns
  claim every amounts in @low { amounts.size <= @columns }
  claim @high.size == 0 or @high.size == triangle(@columns)

pub spec fn Products.total(self, pair: Pair) -> Int {
  @below(pair) + @above(pair) + wide_total(@high, pair)
}

spec fn Products.below(self, pair: Pair) -> Int { low_at(@low, pair.later, pair.earlier) }

spec fn Products.above(self, pair: Pair) -> Int {
  if pair.earlier == pair.later { 0 } else { low_at(@low, pair.earlier, pair.later) }
}

spec fn low_at(low: [List<i128>], row: Int, column: Int) -> Int {
  if 0 <= row < low.size and 0 <= column < low[row].size { Int(low[row][column]) } else { 0 }
}

pub spec fn wide_total(totals: [Wide], pair: Pair) -> Int {
  if pair.index() < totals.size { totals[pair.index()].value() } else { 0 }
}

// The totals are the lower triangle of a symmetric matrix, a row at a time.
pub inline fn pair_index(a: Size, b: Size) -> Size {
  claim result == Pair.of_columns(a, b).index()

  pair_count(max(a, b)) + min(a, b)
}

pub inline fn pair_count(columns: Size) -> Size {
  claim result == triangle(columns)

  columns * (columns + 1) / 2
}

pub fn Products.new(columns: Size) -> Products {
  claim result.columns == columns
  claim every pair: Pair { result.total(pair) == 0 }

  Products { columns }
}

// Starts from totals in the order of `pair_index`, as `carried` returns them.
pub fn Products.of(columns: Size, totals: [Integer]) -> Products {
  require totals.size == pair_count(columns)
  claim result.columns == columns
  claim every pair: Pair {
    result.total(pair) == if pair.later < columns { totals[pair.index()].value() } else { 0 }
  }

  var products = Products.new(columns)
  for row in 0..columns {
    for column in 0..row + 1 {
      invariant products.columns == columns and products.has_totals_before(totals, row, column)

      index = pair_index(row, column)
      if totals[index].to_i128() is some(low) {
        products.add(row, column, low)
      } else {
        products.wides()[index].add(Wide.of(totals[index]))
      }
    }
  }

  products
}

spec fn Products.has_totals_before(self, totals: [Integer], row: Int, column: Int) -> Bool {
  every pair: Pair {
    is_set = is_before(pair.later, pair.earlier, row, column) and pair.index() < totals.size
    @total(pair) == if is_set { totals[pair.index()].value() } else { 0 }
  }
}

pub inline fn Products.add(edit self, a: Size, b: Size, amount: i128) {
  claim @columns == old @columns
  claim every pair: Pair {
    @total(pair) == (old self).total(pair) + if pair.joins(a, b) { amount } else { 0 }
  }

  claim every pair: Pair { @above(pair) == (old self).above(pair) }

  (row, column) = (max(a, b), min(a, b))
  if @low.size <= row or @low[row].size <= column { @make_room(row, row + 1) }
  @add_within(row, column, amount)
}

// Adds an amount times each of a row's cells to one column's totals. The cells are padded with
// zeros to a whole number of vectors.
pub simd fn Products.add_multiples(edit self, column: Size, amount: Int, cells: [i32]) {
  claim @columns == old @columns
  claim every pair: Pair {
    @total(pair) == (old self).total(pair) + multiple(pair, column, amount, cells, cells.size)
  }

  @make_room(column, @columns)
  for start in 0..cells.size by vector_cells {
    some_cells = cells[start..start + vector_cells]
    var rest = u64(masks.bitmask_x16(lane => some_cells[lane] != 0))
    spec var from = 0
    while rest != 0 {
      invariant @columns == old @columns and 0 <= from <= vector_cells
      invariant every k in 0..64 {
        has_bit(rest, k) == (from <= k < vector_cells and cells[start + k] != 0)
      }

      invariant every pair: Pair {
        @total(pair) == (old self).total(pair) + multiple(pair, column, amount, cells, start + from)
      }

      other = start + masks.first_set_bit(rest)
      @add_within(column, other, i128(amount) * cells[other])
      spec from = other - start + 1
      rest = masks.clear_first_set_bit(rest)
    }
  }
}

// What the first `count` cells add to a pair's total.
pub spec fn multiple(pair: Pair, column: Int, amount: Int, cells: [i32], count: Int) -> Int {
  other = pair.later + pair.earlier - column
  if pair.joins(column, other) and other < min(count, cells.size) {
    amount * cells[other]
  } else {
    0
  }
}

// Lends the totals' wide parts, for amounts that an i128 can't hold.
pub fn Products.wides(edit self) -> edit [Wide] {
  if @high.is_empty() { @high = List.filled(pair_count(@columns), Wide.zero()) }
  @high[..]
}

pub fn Products.merge(edit self, other: Products) {
  require other.columns == @columns
  claim @columns == old @columns
  claim every pair: Pair { @total(pair) == (old self).total(pair) + other.total(pair) }

  for row, amounts in other.low {
    @make_room(row, amounts.size)
    for column, amount in amounts {
      invariant every pair: Pair {
        @total(pair) == (old self).total(pair) + other.low_before(pair, row, column)
      }

      @add_within(row, column, amount)
    }
  }

  for index, total in other.high {
    invariant every pair: Pair {
      @total(pair)
        == (old self).total(pair)
          + other.below(pair)
          + other.above(pair)
          + if pair.index() < index { wide_total(other.high, pair) } else { 0 }
    }

    @wides()[index].add(total)
  }
}

// The part of a pair's total that's in the lows before this one.
spec fn Products.low_before(self, pair: Pair, row: Int, column: Int) -> Int {
  (if is_before(pair.later, pair.earlier, row, column) { @below(pair) } else { 0 })
    + if is_before(pair.earlier, pair.later, row, column) { @above(pair) } else { 0 }
}

spec fn is_before(row: Int, column: Int, end_row: Int, end_column: Int) -> Bool {
  row < end_row or (row == end_row and column < end_column)
}

// Makes all the carries, and returns the totals in the order of `pair_index`.
pub fn Products.carried(take self) -> List<Integer> {
  claim result.size == triangle(@columns)
  claim every pair: Pair {
    if pair.later < @columns { result[pair.index()].value() == @total(pair) }
  }

  spec start = self
  for row in 0..@low.size {
    invariant @columns == start.columns
    invariant every pair: Pair { @is_folded(start, pair, row, 0) }

    for column in row + 1..@low[row].size {
      invariant @columns == start.columns
      invariant every pair: Pair { @is_folded(start, pair, row, column) }

      @add(row, column, @low[row][column])
    }
  }

  var totals = List<Integer>()
  for row in 0..@columns {
    invariant @columns == start.columns and totals.size == triangle(row)
    invariant every pair: Pair { @below(pair) + wide_total(@high, pair) == start.total(pair) }
    invariant every pair: Pair {
      if pair.later < row { totals[pair.index()].value() == @below(pair) }
    }

    @make_room(row, row + 1)
    for column, low in @low[row][..row + 1] {
      invariant totals.size == triangle(row) + column
      invariant every pair: Pair {
        if is_before(pair.later, pair.earlier, row, column) {
          totals[pair.index()].value() == @below(pair)
        }
      }

      totals.push(Integer.from_i128(low))
    }
  }

  for index, total in @high {
    invariant totals.size == triangle(@columns)
    invariant every pair: Pair {
      if pair.later < @columns {
        totals[pair.index()].value()
          == if pair.index() < index { start.total(pair) } else { @below(pair) }
      }
    }

    totals[index] = totals[index].add(total.carried())
  }

  totals
}

// Each low above the diagonal, up to this one, has also been added below it.
spec fn Products.is_folded(self, start: Products, pair: Pair, row: Int, column: Int) -> Bool {
  @above(pair) == start.above(pair)
    and @total(pair)
      == start.total(pair)
        + if is_before(pair.earlier, pair.later, row, column) { @above(pair) } else { 0 }
}

fn Products.make_room(edit self, row: Size, size: Size) {
  proved require size <= @columns or row >= @columns
  claim @columns == old @columns and identical(@high, old @high)
  claim every pair: Pair {
    @below(pair) == (old self).below(pair) and @above(pair) == (old self).above(pair)
  }

  if @low.is_empty() { @low = List.filled(@columns, []) }
  edit amounts = @low[row]
  if amounts.size < size {
    amounts = amounts + List.filled(size - amounts.size, i128(0))
  }
}

inline fn Products.add_within(edit self, row: Size, column: Size, amount: i128) {
  claim @columns == old @columns
  claim every pair: Pair {
    @total(pair) == (old self).total(pair) + if pair.joins(row, column) { amount } else { 0 }
  }

  claim if row >= column {
    every pair: Pair { @above(pair) == (old self).above(pair) }
  }

  low = @low[row][column]
  if low.checked_add(amount) is some(sum) {
    @low[row][column] = sum
  } else {
    @wides()[pair_index(row, column)].add_i128(low)
    @low[row][column] = amount
  }
}
