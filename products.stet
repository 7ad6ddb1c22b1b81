// The weighted total of every product of two columns. Column 0 is the constant 1, so the total
// weight and each variable's sum are products too.

import big { Integer }
import masks
import ./wide { Wide }

// The total for a and b is low[a][b] + low[b][a] + its `high`, or on the diagonal just one `low`.
// A carry from low to high is delayed until the low would overflow, which in most surveys is never.
// Each list only grows as it's needed, and what it lacks is 0.
pub type Products { columns: Size, low: List<List<i128>> = [], high: List<Wide> = [] }

// The totals are the lower triangle of a symmetric matrix, a row at a time.
pub inline fn pair_index(a: Size, b: Size) -> Size { pair_count(max(a, b)) + min(a, b) }

pub inline fn pair_count(columns: Size) -> Size { columns * (columns + 1) / 2 }

pub fn Products.new(columns: Size) -> Products { Products { columns } }

pub inline fn Products.add(edit self, a: Size, b: Size, amount: i128) {
  (row, column) = (max(a, b), min(a, b))
  if @low.size <= row or @low[row].size <= column { @make_room(row, row + 1) }
  @add_within(row, column, amount)
}

// Adds an amount times each of a row's values to one column's totals. The values are padded with
// zeros to a multiple of 16.
pub simd fn Products.add_multiples(edit self, column: Size, amount: Int, values: [i32]) {
  @make_room(column, @columns)
  for start in 0..values.size by 16 {
    some_values = values[start..start + 16]
    var rest = u64(masks.bitmask_x16(lane => some_values[lane] != 0))
    while rest != 0 {
      other = start + masks.first_set_bit(rest)
      @add_within(column, other, i128(amount) * values[other])
      rest = masks.clear_first_set_bit(rest)
    }
  }
}

// Lends the totals' wide parts, for amounts that an i128 can't hold.
pub fn Products.wides(edit self) -> edit [Wide] {
  if @high.is_empty() { @high = List.filled(pair_count(@columns), Wide.zero()) }
  @high[..]
}

pub fn Products.merge(edit self, other: Products) {
  for row, amounts in other.low {
    @make_room(row, amounts.size)
    for column, amount in amounts { @add_within(row, column, amount) }
  }

  for index, total in other.high { @wides()[index].add(total) }
}

// Makes all the carries, and returns the totals in the order of `pair_index`.
pub fn Products.carried(take self) -> List<Integer> {
  for row in 0..@low.size {
    for column in row + 1..@low[row].size { @add(row, column, @low[row][column]) }
  }

  var totals = List<Integer>()
  for row in 0..@columns {
    @make_room(row, row + 1)
    for low in @low[row][..row + 1] { totals.push(Integer.from_i128(low)) }
  }

  for index, total in @high { totals[index] = totals[index].add(total.carried()) }
  totals
}

fn Products.make_room(edit self, row: Size, size: Size) {
  if @low.is_empty() { @low = List.filled(@columns, []) }
  edit amounts = @low[row]
  if amounts.size < size {
    amounts = amounts + List.filled(size - amounts.size, i128(0))
  }
}

inline fn Products.add_within(edit self, row: Size, column: Size, amount: i128) {
  low = @low[row][column]
  if low.checked_add(amount) is some(sum) {
    @low[row][column] = sum
  } else {
    @wides()[pair_index(row, column)].add_i128(low)
    @low[row][column] = amount
  }
}
