// Sums the products that have a *flag* in them, which is a column of 0s and 1s such as a region's
// indicator. Few flags are set in any row, so this only visits those that are.

import hint
import masks
import ./plan { Plan }
import ./tiles { Group, block_rows }
import ./vector { Vector, lanes, rounder, whole }

// A mask has a bit for each of this many cells.
const mask_cells = 64

// A large value is multiplied by its weight in two parts: the nearest multiple of this, and the
// rest. Within `max_blocks` and `max_weight`, neither part's sum is then over 2^53 of its unit. Nor
// is a small value's, with the whole weight.
const weight_step = 1 << 11

// A flag that's set. The flags are numbered in the order of their cells.
data Mark { row: u32 where it < block_rows, flag: u32 }

// Which of 64 variables are flags, and their numbers.
type Word { filter: u64 = 0, numbers: [u32; mask_cells] = [0; mask_cells] }

pub type Flags {
  cells: List<Size>,
  words: List<Word>,
  large_groups: Size,
  // For each flag, the groups' weighted sums over the rows where it's set. A large group has a
  // vector for each part of the weight.
  sums: List<Vector>,
  sums_per_flag: Size,
  // The weight of the rows where two different flags are both set.
  pairs: List<Int>,
  // Space that's reused from one block to the next.
  masks: List<u64>,
  marks: List<Mark> = [],
}

pub fn Flags.new(plan: Plan) -> Flags {
  var cells = List<Size>(), words = List<Word>()
  for index, kind in plan.kinds[1..] {
    if index % mask_cells == 0 { words.push(Word {}) }
    if kind is not :flag { continue }
    edit word = words[index / mask_cells]
    word.filter |= u64(1) << (index % mask_cells)
    word.numbers[index % mask_cells] = u32(cells.size)
    cells.push(index + 1)
  }

  large_groups = plan.count(:large).ceil_div(lanes)
  sums_per_flag = 2 * large_groups + plan.count(:small).ceil_div(lanes)
  Flags {
    sums: List.filled(cells.size * sums_per_flag, [0.0; lanes]),
    pairs: List.filled(first_pair(u32(cells.size)), 0),
    masks: List.filled(block_rows * words.size, 0),
    cells,
    words,
    large_groups,
    sums_per_flag,
  }
}

// Adds a block's products, and returns whether few enough flags were set for that to be quick.
// A mask is read across the last row's end, so `cells` has to go on after it.
pub fn Flags.add(edit self, cells: [i32], stride: Size, groups: [Group], weights: [i32]) -> Bool {
  if @cells.is_empty() { return true }
  count = find_masks(edit @masks[..weights.size * @words.size], @words, cells[1..], stride)
  @marks.grow_to(count, Mark { row: 0, flag: 0 })
  list_marks(edit @marks, edit @pairs, @masks, @words, weights)
  @add_marks(count, groups, weights)
  count <= block_rows * (3 + @cells.size / 6)
}

// Passes on the sum for each flag's cell with every other cell, once, and with itself.
pub fn Flags.each_sum(self, plan: Plan, use: fn(Size, Size, i128)) {
  for flag, cell in @cells {
    sums = @sums.chunk(flag, @sums_per_flag)
    for slot, held in plan.cells {
      other = held else continue
      (group, lane) = (slot / lanes, slot % lanes)
      sum = if group < @large_groups {
        high = whole(sums[2 * group][lane] / F64(weight_step))
        i128(high) * weight_step + whole(sums[2 * group + 1][lane])
      } else {
        i128(whole(sums[@large_groups + group][lane]))
      }

      use(cell, other, sum)

      // A flag is its own square, and cell 0 is the constant.
      if other == 0 { use(cell, cell, sum) }
    }

    for earlier in 0..flag {
      use(cell, @cells[earlier], @pairs[first_pair(u32(flag)) + earlier])
    }
  }
}

// The other has the same plan, and the two together are within `max_blocks` and `max_weight`.
pub simd fn Flags.merge(edit self, other: Flags) {
  require other.sums.size == @sums.size, other.pairs.size == @pairs.size

  for index, sum in other.sums { add_multiple(edit @sums[index], sum, 1.0) }
  for index, weight in other.pairs { @pairs[index] += weight }
}

pub fn Flags.clear(edit self) {
  @sums.fill([0.0; lanes])
  @pairs.fill(0)
}

// Finds each row's masks of the flags that are set, and returns how many are.
simd fn find_masks(edit found: [u64], words: [Word], cells: [i32], stride: Size) -> Size {
  var count = 0
  rows = found.size / max(1, words.size)
  for index, word in words {
    filter = word.filter
    for row in 0..rows {
      some_cells = cells[row * stride + index * mask_cells..][..mask_cells]
      var mask: u64 = 0
      for part in 0..4 {
        mask |= u64(masks.bitmask_x16(k => some_cells[16 * part + k] == 1)) << (16 * part)
      }

      found[row * words.size + index] = mask & filter
      count += (mask & filter).count_ones()
    }
  }

  count
}

// Lists the flags that are set, and adds a row's weight for each two of its own.
simd fn list_marks(
  edit marks: [Mark],
  edit pairs: [Int],
  found: [u64],
  words: [Word],
  weights: [i32],
) {
  require weights.size <= block_rows

  hint.no_inline()
  var count = 0, at = 0
  for row, weight in weights {
    first = count
    for word in words {
      var mask = found[at]
      while mask != 0 {
        flag = word.numbers[masks.first_set_bit(mask)]
        marks[count] = Mark { row: u32(row), flag }
        for earlier in first..count { pairs[first_pair(flag) + marks[earlier].flag] += weight }
        count += 1
        mask = masks.clear_first_set_bit(mask)
      }

      at += 1
    }
  }
}

simd fn Flags.add_marks(edit self, count: Size, groups: [Group], weights: [i32]) {
  require weights.size <= block_rows

  hint.no_inline()
  var whole_weights = [[0.0; block_rows]; 1], parts = [[0.0; block_rows]; 2]
  for row, weight in weights { whole_weights[0][row] = F64(weight) }
  for row, weight in whole_weights[0] {
    parts[0][row] = (weight + rounder * F64(weight_step)) - rounder * F64(weight_step)
    parts[1][row] = weight - parts[0][row]
  }

  marks = @marks[..count]
  add_groups(edit @sums[..], @sums_per_flag, marks, groups[..@large_groups], parts)
  add_groups(
    edit @sums[2 * @large_groups..],
    @sums_per_flag,
    marks,
    groups[@large_groups..],
    whole_weights,
  )
}

inline fn add_groups<parts>(
  edit sums: [Vector],
  step: Size,
  marks: [Mark],
  groups: [Group],
  weights: [[F64; block_rows]; parts],
) {
  for first in 0..groups.size by 2 {
    edit later = sums[first * parts..]
    if first + 1 < groups.size {
      add_rows<parts, 2>(edit later, u32(step), marks, groups[first..first + 2], weights)
    } else {
      add_rows<parts, 1>(edit later, u32(step), marks, groups[first..first + 1], weights)
    }
  }
}

inline fn add_rows<parts, count>(
  edit sums: [Vector],
  step: u32,
  marks: [Mark],
  groups: [Group],
  weights: [[F64; block_rows]; parts],
) {
  require groups.size == count

  for mark in marks {
    start = Int(mark.flag) * Int(step)
    edit own = sums[start..start + parts * count]
    for group in 0..count {
      values = groups[group][mark.row]
      for part in 0..parts {
        add_multiple(edit own[group * parts + part], values, weights[part][mark.row])
      }
    }
  }
}

// Where a flag's pairs with the earlier ones start.
inline fn first_pair(flag: u32) -> Int { (Int(flag) * (Int(flag) - 1)) >> 1 }

inline fn add_multiple(edit sums: Vector, values: Vector, weight: F64) {
  for lane in 0..lanes { sums[lane] = values[lane].mul_add(weight, sums[lane]) }
}
