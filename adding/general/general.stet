// The general path, which takes every row that the narrow one doesn't. It has the same three calls:
// `push`, `merge` and `finish`.

import ../../common/model { Pair, share }
import ../products { Products }
import ./block { Block }

// Multiplying a block takes as long however few rows it has, so a small batch hands its rows over
// to share a block with others. A large one's are multiplied as it's merged, which adds little to
// its cost, and doesn't leave them for every later `sums()` to multiply.
const least_large_batch = 1024

// A block is large, and most batches have only narrow rows, so it isn't made until it's needed.
pub type General { block: Box<Block>? = none }

// What the rows that have been pushed have yet to add to a pair's total.
pub spec fn General.total(self, pair: Pair) -> Int {
  if @block is some(block) { block.total(pair) } else { 0 }
}

pub fn General.new() -> General {
  claim every pair: Pair { result.total(pair) == 0 }

  General {}
}

// A negative weight takes the row away.
pub fn General.push(edit self, values: [Int], weight: Int, edit products: Products) {
  claim products.columns == old products.columns
  claim every pair: Pair {
    products.total(pair) + @total(pair)
      == (old products).total(pair) + (old self).total(pair) + share(values, weight, pair)
  }

  @ready_block(values.size).push(values, weight, edit products)
}

// Takes in the rows that are waiting in another batch, which has had `batch_size` changes in all,
// on both paths.
pub fn General.merge(edit self, other: General, batch_size: Int, edit products: Products) {
  claim products.columns == old products.columns
  claim every pair: Pair {
    products.total(pair) + @total(pair)
      == (old products).total(pair) + (old self).total(pair) + other.total(pair)
  }

  waiting = other.block else return
  if batch_size < least_large_batch {
    @ready_block(waiting.width()).merge(waiting, edit products)
  } else {
    waiting.add_to(edit products)
  }
}

// Adds the products of the rows that are still waiting.
pub fn General.finish(self, edit products: Products) {
  claim products.columns == old products.columns
  claim every pair: Pair {
    products.total(pair) == (old products).total(pair) + @total(pair)
  }

  if @block is some(block) { block.add_to(edit products) }
}

// Lends the block, after making it if there's none yet. Returning early saves each row a test.
inline fn General.ready_block(edit self, width: Size) -> edit Block {
  if edit @block is some(block) { return block }
  @block = Box.of(Block.new(width))
  @block else panic("it was just made")
}
