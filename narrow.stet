// The fast path, for rows whose values have up to 29 bits and whose weight has up to 27. A row can
// also have a few larger values, its *outliers*, whose products go straight to the totals.
//
// Rows wait in a block, as 32-bit cells. A full block's products go to running sums of a word or
// two, which are only carried into the totals once in thousands of rows.

import ./flags { Flags, mask_cells }
import ./plan { Kind, Move, Panel, Plan, kind_of, panel_slots }
import ./products { Products, pair_index }
import ./tiles { Group, Tiles, block_rows, lanes, max_blocks, max_weight, value_bits, weight_bits }

// The cells in a vector.
const chunk = 16

// With more outliers than one in this many values, a row is quicker in block.stet.
const values_per_outlier = 8

pub type Narrow {
  // A row has a cell for each variable, then one for the constant, and then zeros.
  width: Size,
  stride: Size,
  cells: List<i32>,
  weights: [i32; block_rows] = [0; block_rows],
  size: Size = 0,
  // What the plan has to allow for. These only ever grow, so it soon stops changing.
  ranges: List<Ranges>,
  bits_in_weights: Size = 0,
  is_crowded: Bool = false,
  running: Running,
}

// The least and the greatest value that each of a chunk's columns has had, or else 0.
data Ranges { low: [i32; chunk] = [0; chunk], high: [i32; chunk] = [0; chunk] }

// The sums of the blocks since the last carry.
type Running { plan: Plan, tiles: Tiles, flags: Flags, blocks: Size = 0, weight: Size = 0 }

pub fn Narrow.new(width: Size) -> Narrow {
  stride = (width + 1).round_up(chunk)

  // A move or a mask can read past the last row's end.
  var cells = List.filled(block_rows * stride + mask_cells, i32(0))
  for row in 0..block_rows { cells[row * stride + width] = 1 }
  ranges = List.filled(stride / chunk, Ranges {})
  Narrow { width, stride, cells, ranges, running: Running.new([]) }
}

// Returns false, and adds nothing, if the row isn't narrow. A negative weight takes it away.
pub inline fn Narrow.push(edit self, values: [Int], weight: Int, edit products: Products) -> Bool {
  if not -(1 << weight_bits) < weight < 1 << weight_bits { return false }
  start = @size * @stride
  edit cells = @cells[start..start + values.size]
  if not narrow_to(edit cells, values)
      and not take_outliers(edit cells, values, weight, edit products) {
    return false
  }

  @keep_row(i32(weight), edit products)
  true
}

// Adds another block's rows, and its running sums.
pub fn Narrow.merge(edit self, other: Narrow, edit products: Products) {
  other.running.add_to(edit products)
  for row in 0..other.size {
    @cells.chunk(@size, @stride).copy_from(other.cells.chunk(row, @stride))
    @keep_row(other.weights[row], edit products)
  }
}

// Adds everything that's been pushed and not yet carried.
pub fn Narrow.finish(take self, edit products: Products) {
  if @size > 0 { @add_block(edit products) }
  @running.add_to(edit products)
}

inline fn Narrow.keep_row(edit self, weight: i32, edit products: Products) {
  @weights[@size] = weight
  @size += 1
  if @size == block_rows { @add_block(edit products) }
}

// Copies the low half of each value, and returns whether they're all narrow.
simd fn narrow_to(edit cells: [i32], values: [Int]) -> Bool {
  require cells.size == values.size

  if values.size < chunk {
    var excess = 0
    for index, value in values {
      excess |= value ^ (value >> 63)
      cells[index] = i32.wrap(value)
    }

    return excess >> value_bits == 0
  }

  // The last chunk overlaps the one before it.
  var excess = [0; lanes], at = 0
  while at < values.size - chunk {
    narrow_chunk(edit cells[at..at + chunk], values[at..at + chunk], edit excess)
    at += chunk
  }

  narrow_chunk(edit cells[values.size - chunk..], values[values.size - chunk..], edit excess)
  var all = 0
  for lane in 0..lanes { all |= excess[lane] }
  all >> value_bits == 0
}

inline fn narrow_chunk(edit cells: [i32], values: [Int], edit excess: [Int; lanes]) {
  require cells.size == chunk, values.size == chunk

  var halves = [i32(0); chunk]
  for lane in 0..chunk { halves[lane] = i32.wrap(values[lane]) }
  for lane in 0..lanes {
    (a, b) = (values[lane], values[lanes + lane])
    excess[lane] |= (a ^ (a >> 63)) | (b ^ (b >> 63))
  }

  for lane in 0..chunk { cells[lane] = halves[lane] }
}

// Adds every product that has an outlier in it, and leaves 0 in the outliers' cells. Returns false,
// and adds nothing, if one is too large for that, or there are so many that it would be slow.
fn take_outliers(edit cells: [i32], values: [Int], weight: Int, edit products: Products) -> Bool {
  var outliers = List<(Size, Int)>()
  for index, value in values {
    if -(1 << value_bits) <= value < 1 << value_bits { continue }
    if outliers.size == values.size / values_per_outlier { return false }
    outliers.push((index, value.checked_mul(weight) else return false))
  }

  for (index, _) in outliers { cells[index] = 0 }
  for position, (index, weighted) in outliers {
    products.add_multiples(index + 1, weighted, cells)
    for (other, _) in outliers[..position + 1] {
      products.add(pair_index(index + 1, other + 1), i128(weighted) * values[other])
    }
  }

  true
}

simd fn Narrow.add_block(edit self, edit products: Products) {
  var weights = [0.0; block_rows], weight = 0, weight_sizes = 0
  for row, each in @weights[..@size] {
    weights[row] = F64(each)
    weight += Int(each).abs()
    weight_sizes |= Int(each).abs()
  }

  has_grown = @widen_ranges() | (weight_sizes.bit_width() > @bits_in_weights)
  @bits_in_weights = max(@bits_in_weights, weight_sizes.bit_width())
  if has_grown { @revise_plan(edit products) }
  if @running.blocks == max_blocks or @running.weight + weight >= max_weight {
    @running.add_to(edit products)
    @running.clear()
  }

  var groups =
    List<Group>.filled(@running.plan.panels.size * panel_slots / lanes, [[0.0; lanes]; block_rows])

  found = @running.flags.find(@cells, @stride, @size)
  @running.flags.add_pairs(found, @weights[..@size])
  var panel: Panel = [[0; panel_slots + lanes]; block_rows]
  for index, moves in @running.plan.panels {
    for move in moves { @move(move, edit panel) }
    to_floats(panel[..@size], edit groups.chunk(index, panel_slots / lanes))
    @running.flags.add_panel(index, panel, found, @weights[..@size])
  }

  @running.tiles.add(groups, weights[..@size])
  @running.blocks += 1
  @running.weight += weight
  @size = 0
  if @running.flags.are_crowded(found) {
    @is_crowded = true
    @revise_plan(edit products)
  }
}

// Takes in the block's values, and returns whether any was outside its column's range.
inline fn Narrow.widen_ranges(edit self) -> Bool {
  var has_grown = false
  for index, edit known in @ranges {
    var low = known.low, high = known.high
    for row in 0..@size {
      cells = @cells[row * @stride + index * chunk..][..chunk]
      for lane in 0..chunk {
        low[lane] = min(low[lane], cells[lane])
        high[lane] = max(high[lane], cells[lane])
      }
    }

    if known != (Ranges { low, high }) {
      known = Ranges { low, high }
      has_grown = true
    }
  }

  has_grown
}

fn Narrow.revise_plan(edit self, edit products: Products) {
  kinds = List.filled_by(@width + 1, cell => {
    (low, high) =
      (@ranges[cell / chunk].low[cell % chunk], @ranges[cell / chunk].high[cell % chunk])
    kind_of(low, high, @bits_in_weights, can_be_flag: cell < @width and not @is_crowded)
  })

  if kinds == @running.plan.kinds { return }
  @running.add_to(edit products)
  @running = Running.new(kinds)
}

inline fn Narrow.move(self, move: Move, edit panel: Panel) {
  require move.slot < panel_slots

  for row in 0..@size {
    cells = @cells[row * @stride + move.cell..][..lanes]
    for lane in 0..lanes { panel[row][move.slot + lane] = cells[lane] }
  }
}

inline fn to_floats(panel: [[i32; panel_slots + lanes]], edit groups: [Group]) {
  require panel.size <= block_rows, groups.size == panel_slots / lanes

  for row, slots in panel {
    for group in 0..panel_slots / lanes {
      for lane in 0..lanes { groups[group][row][lane] = F64(slots[group * lanes + lane]) }
    }
  }
}

fn Running.new(take kinds: List<Kind>) -> Running {
  plan = Plan.new(kinds)
  Running { tiles: Tiles.new(plan.count(:large), plan.count(:small)), flags: Flags.new(plan), plan }
}

fn Running.add_to(self, edit products: Products) {
  if @blocks == 0 { return }
  @tiles.each_sum((a, b, sum) => {
    if @plan.cells.get(a) is some(some(first)) and @plan.cells.get(b) is some(some(second)) {
      products.add(pair_index(@column(first), @column(second)), sum)
    }
  })

  @flags.each_sum(@plan, (a, b, sum) => products.add(pair_index(@column(a), @column(b)), sum))
}

// The totals have the constant first, where a row's cells have it last.
inline fn Running.column(self, cell: Size) -> Size {
  if cell + 1 == @plan.kinds.size { 0 } else { cell + 1 }
}

fn Running.clear(edit self) {
  @tiles.clear()
  @flags.clear()
  @blocks = 0
  @weight = 0
}
