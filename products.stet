// The weighted total of every product of two columns. Column 0 is the constant 1, so the total
// weight and each variable's sum are products too.

import big { Integer }
import ./wide { Wide }

// Each total is its `low` plus its `high`. A carry from one to the other is delayed until `low`
// would overflow, which in most surveys is never. Either list is empty until it's needed.
pub type Products { count: Size, low: List<i128> = [], high: List<Wide> = [] }

// The totals are the lower triangle of a symmetric matrix, a row at a time.
pub inline fn pair_index(a: Size, b: Size) -> Size { pair_count(max(a, b)) + min(a, b) }

pub inline fn pair_count(columns: Size) -> Size { columns * (columns + 1) / 2 }

pub fn Products.new(columns: Size) -> Products { Products { count: pair_count(columns) } }

pub inline fn Products.add(edit self, index: Size, amount: i128) {
  if @low.is_empty() { @low = List.filled(@count, i128(0)) }
  if @low[index].checked_add(amount) is some(sum) {
    @low[index] = sum
  } else {
    @carry(index)
    @low[index] = amount
  }
}

// Adds an amount times each of a row's values, and times the constant, to one column's totals.
pub fn Products.add_multiples(edit self, column: Size, amount: Int, values: [i32]) {
  @add(pair_index(column, 0), amount)
  for index, value in values { @add(pair_index(column, index + 1), i128(amount) * value) }
}

// Lends the totals' wide parts, for amounts that an i128 can't hold.
pub fn Products.wides(edit self) -> edit [Wide] {
  if @high.is_empty() { @high = List.filled(@count, Wide.zero()) }
  @high[..]
}

pub fn Products.merge(edit self, other: Products) {
  for index, amount in other.low { @add(index, amount) }
  for index, total in other.high { @wides()[index].add(total) }
}

// Makes all the carries, and returns the totals.
pub fn Products.carried(self) -> List<Integer> {
  List.filled_by(@count, index => {
    low = Integer.from_i128(if @low.is_empty() { 0 } else { @low[index] })
    if @high.is_empty() { low } else { low.add(@high[index].carried()) }
  })
}

fn Products.carry(edit self, index: Size) {
  low = @low[index]
  @wides()[index].add_i128(low)
}
