// Sums the products that have a *flag* in them, which is a column of 0s and 1s such as a region's
// indicator. Few flags are set in any row, so this only visits those that are.

import masks
import ./plan { Plan }
import ./tiles { Group, block_rows }
import ./vector { Vector, lanes, whole }

// A mask has a bit for each of this many cells.
const mask_cells = 64

// A large value is multiplied by its weight in two parts: the multiples of this, and the rest.
// Within `max_blocks` and `max_weight`, neither part's sum is then over 2^53 of its unit. Nor is a
// small value's, with the whole weight.
const weight_step = 1 << 10

// A flag that's set. The flags are numbered in the order of their cells.
data Mark { row: u8 where it < block_rows, flag: u32 }

// Which of 64 cells are flags, and their numbers.
type Word { filter: u64 = 0, numbers: [u32; mask_cells] = [0; mask_cells] }

pub type Flags {
  cells: List<Size>,
  words: List<Word>,
  // For each group and then each flag, the weighted sums over the rows where it's set.
  large: List<[Vector; 2]>,
  small: List<Vector>,
  // The weight of the rows where two different flags are both set.
  pairs: List<Int>,
  marks: List<Mark> = [],
}

pub fn Flags.new(plan: Plan) -> Flags {
  var cells = List<Size>(), words = List.filled(plan.kinds.size.ceil_div(mask_cells), Word {})
  for cell, kind in plan.kinds {
    if kind is not :flag { continue }
    edit word = words[cell / mask_cells]
    word.filter |= u64(1) << (cell % mask_cells)
    word.numbers[cell % mask_cells] = u32(cells.size)
    cells.push(cell)
  }

  Flags {
    large: List.filled(plan.count(:large).ceil_div(lanes) * cells.size, [[0.0; lanes]; 2]),
    small: List.filled(plan.count(:small).ceil_div(lanes) * cells.size, [0.0; lanes]),
    pairs: List.filled(first_pair(u32(cells.size)), 0),
    cells,
    words,
  }
}

// Adds a block's products, and returns whether few enough flags were set for that to be quick.
// `cells` has to go on for a whole mask after its last row's end.
pub simd fn Flags.add(
  edit self,
  cells: [i32],
  stride: Size,
  groups: [Group],
  weights: [i32],
) -> Bool {
  require weights.size <= block_rows

  count = @cells.size
  if count == 0 { return true }
  @marks.clear()
  for row, weight in weights { @mark(u8(row), cells[row * stride..], weight) }

  var parts = [[0.0; block_rows]; 3]
  for row, weight in weights {
    parts[0][row] = F64(weight / weight_step * weight_step)
    parts[2][row] = F64(weight)
    parts[1][row] = parts[2][row] - parts[0][row]
  }

  large_groups = @large.size / count
  for index, group in groups {
    if index < large_groups {
      edit sums = @large.chunk(index, count)
      for mark in @marks {
        edit sum = sums[mark.flag]
        values = group[mark.row]
        for part in 0..2 { add_multiple(edit sum[part], values, parts[part][mark.row]) }
      }
    } else {
      edit sums = @small.chunk(index - large_groups, count)
      for mark in @marks {
        add_multiple(edit sums[mark.flag], group[mark.row], parts[2][mark.row])
      }
    }
  }

  @marks.size <= block_rows * (3 + count / 6)
}

// Passes on the sum for each flag's cell with every other cell, once, and with itself.
pub fn Flags.each_sum(self, plan: Plan, use: fn(Size, Size, i128)) {
  for flag, cell in @cells {
    for slot, held in plan.cells {
      other = held else continue
      (at, lane) = (slot / lanes * @cells.size + flag, slot % lanes)
      sum = if at < @large.size {
        i128(whole(@large[at][0][lane] / F64(weight_step))) * weight_step
          + whole(@large[at][1][lane])
      } else {
        i128(whole(@small[at - @large.size][lane]))
      }

      use(cell, other, sum)

      // A flag is its own square, and the last cell is the constant.
      if other == plan.kinds.size - 1 { use(cell, cell, sum) }
    }

    for earlier in 0..flag {
      use(cell, @cells[earlier], @pairs[first_pair(u32(flag)) + earlier])
    }
  }
}

pub fn Flags.clear(edit self) {
  @large.fill([[0.0; lanes]; 2])
  @small.fill([0.0; lanes])
  @pairs.fill(0)
}

// Lists the flags that are set in a row, and adds its weight for each two of them.
inline fn Flags.mark(edit self, row: u8, cells: [i32], weight: Int) {
  require row < block_rows

  first = @marks.size
  for index, word in @words {
    some_cells = cells[index * mask_cells..][..mask_cells]
    var mask: u64 = 0
    for part in 0..4 {
      mask |= u64(masks.bitmask_x16(k => some_cells[16 * part + k] == 1)) << (16 * part)
    }

    mask &= word.filter
    while mask != 0 {
      flag = word.numbers[masks.first_set_bit(mask)]
      for earlier in @marks[first..] { @pairs[first_pair(flag) + earlier.flag] += weight }
      @marks.push(Mark { row, flag })
      mask = masks.clear_first_set_bit(mask)
    }
  }
}

// Where a flag's pairs with the earlier ones start.
inline fn first_pair(flag: u32) -> Int { (Int(flag) * (Int(flag) - 1)) >> 1 }

inline fn add_multiple(edit sums: Vector, values: Vector, weight: F64) {
  for lane in 0..lanes { sums[lane] = values[lane].mul_add(weight, sums[lane]) }
}
