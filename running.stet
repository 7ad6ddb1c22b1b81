// The sums of the narrow rows' products since they were last carried into the totals.

import ./flags { Flags }
import ./plan { Kind, Move, Plan }
import ./products { Products }
import ./tiles { Group, Load, Tiles, block_rows, max_blocks, max_weight, weight_bits }
import ./vector { Vector, lanes }

// A block's cells have this many more on each side, since vectors are read across their ends. It
// also puts the first variable, which follows the constant, at the start of a cache line.
pub const margin = 63

// A caller may hold thousands of short batches, so only a longer one keeps its working space.
const blocks_to_keep_space = 16

pub type Running {
  plan: Plan,
  tiles: Tiles,
  flags: Flags,
  // The block's values as floats, in their slots.
  groups: List<Group> = [],
  blocks: Size = 0,
  // The sum of the weights' sizes.
  weight: Size = 0,
}
  // The counts cover all that the floats have been given.
  claim @tiles.load == @flags.load
    and @tiles.load.blocks <= @blocks
    and @tiles.load.weight <= @weight
  claim @blocks <= max_blocks and @weight <= max_weight

pub fn Running.new(take kinds: List<Kind>) -> Running {
  plan = Plan.new(kinds)
  Running { tiles: Tiles.new(plan.count(:large), plan.count(:small)), flags: Flags.new(plan), plan }
}

// Starts again with a new plan, if the columns' kinds have changed.
pub fn Running.adopt(edit self, kinds: [Kind], edit products: Products) {
  if kinds == @plan.kinds { return }
  @add_to(edit products)
  self = Running.new(kinds)
}

// Adds a block of rows whose values suit their columns' kinds. Returns false if so many flags were
// set that multiplying them would have been quicker.
pub simd fn Running.add_block(
  edit self,
  cells: [i32],
  stride: Size,
  weights: [i32],
  edit products: Products,
) -> Bool {
  require weights.size <= block_rows
  proved require every weight in weights { Int(weight).abs() < 1 << weight_bits }

  proof sum_bounds(weights, each => Int(each).abs(), 0, 1 << weight_bits)
  @make_room(1, weights.sum(weight => Int(weight).abs()), edit products)
  count = @plan.cells.size.ceil_div(lanes)
  if @groups.size != count { @groups = List.filled(count, [[0.0; lanes]; block_rows]) }
  for move in @plan.moves {
    load(edit @groups[move.slot / lanes][..weights.size], move, cells, stride)
  }

  were_sparse = @flags.add(cells[margin..], stride, @groups, weights)
  @tiles.add(@groups, weights)
  if @blocks < blocks_to_keep_space { @groups = [] }
  were_sparse
}

pub fn Running.merge(edit self, other: Running, edit products: Products) {
  if other.plan.kinds == @plan.kinds {
    @make_room(other.blocks, other.weight, edit products)
    @tiles.merge(other.tiles)
    @flags.merge(other.flags)
  } else {
    other.add_to(edit products)
  }
}

pub fn Running.add_to(self, edit products: Products) {
  if @blocks == 0 { return }
  @tiles.each_sum((a, b, sum) => {
    if @plan.cells.get(a) is some(some(first)) and @plan.cells.get(b) is some(some(second)) {
      products.add(first, second, sum)
    }
  })

  @flags.each_sum(@plan, (a, b, sum) => products.add(a, b, sum))
}

// Makes a move in every row of a block.
inline fn load(edit rows: [Vector], move: Move, cells: [i32], stride: Size) {
  first_lane = move.slot % lanes
  start = margin + move.cell - first_lane
  if first_lane == 0 {
    for index, edit row in rows {
      values = cells[start + index * stride..][..lanes]
      for lane in 0..lanes { row[lane] = F64(values[lane]) }
    }
  } else {
    for index, edit row in rows {
      values = cells[start + index * stride..][..lanes]
      for lane in 0..lanes {
        value = F64(values[lane])
        row[lane] = if lane >= first_lane { value } else { row[lane] }
      }
    }
  }
}

// Counts some more blocks, after carrying the sums into the totals if they couldn't take them.
fn Running.make_room(edit self, blocks: Size, weight: Size, edit products: Products) {
  proved require Load { blocks, weight }.is_safe()
  claim @tiles.load.blocks + blocks <= @blocks and @tiles.load.weight + weight <= @weight

  if @blocks + blocks > max_blocks or @weight + weight > max_weight {
    @add_to(edit products)
    @tiles.clear()
    @flags.clear()
    (@blocks, @weight) = (0, 0)
  }

  @blocks += blocks
  @weight += weight
}
