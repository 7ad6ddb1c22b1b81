// Sums the products that have a *flag* in them, which is a column of 0s and 1s such as a region's
// indicator. Few flags are set in any row, so this only visits those that are.

import masks
import ./plan { Panel, Plan, panel_slots }
import ./tiles { block_rows, lanes }

// A mask has a bit for each of this many cells.
pub const mask_cells = 64

// Which of those cells are flags that are set, in each of a block's rows.
pub type Masks = [u64; block_rows]

// The flags are numbered in the order of their cells.
pub type Flags {
  cells: List<Size>,
  // Each cell's number, if it's a flag, and a mask of the flags among each 64 cells.
  numbers: List<[u32; mask_cells]>,
  filters: List<u64>,
  // For each panel and then each flag, the slots' weighted sums over the rows where it's set.
  sums: List<[Int; panel_slots]>,
  // The weight of the rows where two different flags are both set.
  pairs: List<Int>,
}

pub fn Flags.new(plan: Plan) -> Flags {
  words = plan.kinds.size.ceil_div(mask_cells)
  var cells = List<Size>(), filters = List<u64>.filled(words, 0)
  var numbers = List.filled(words, [u32(0); mask_cells])
  for cell, kind in plan.kinds {
    if kind is not :flag { continue }
    numbers[cell / mask_cells][cell % mask_cells] = u32(cells.size)
    filters[cell / mask_cells] |= u64(1) << (cell % mask_cells)
    cells.push(cell)
  }

  sums = List.filled(plan.panels.size * cells.size, [0; panel_slots])
  Flags { pairs: List.filled(first_pair(cells.size), 0), cells, numbers, filters, sums }
}

// Finds the flags that are set. `cells` has to go on for a whole mask after its last row's end.
pub simd fn Flags.find(self, cells: [i32], stride: Size, rows: Size) -> List<Masks> {
  require rows <= block_rows

  if @cells.is_empty() { return [] }
  var found = List<Masks>.filled(@filters.size, [0; block_rows])
  for word, filter in @filters {
    edit row_masks = found[word]
    for row in 0..rows {
      some_cells = cells[row * stride + word * mask_cells..][..mask_cells]
      var mask: u64 = 0
      for part in 0..4 {
        mask |= u64(masks.bitmask_x16(k => some_cells[16 * part + k] == 1)) << (16 * part)
      }

      row_masks[row] = mask & filter
    }
  }

  found
}

// Adds each row's weighted slots to the sums of the flags that are set in it.
pub simd fn Flags.add_panel(edit self, index: Size, panel: Panel, found: [Masks], weights: [i32]) {
  require weights.size <= block_rows

  edit sums = @sums.chunk(index, @cells.size)
  for word, row_masks in found {
    numbers = @numbers[word][..]
    for row, weight in weights {
      var weighted = [[0; lanes]; panel_slots / lanes]
      for group in 0..panel_slots / lanes {
        for lane in 0..lanes {
          weighted[group][lane] = Int(panel[row][group * lanes + lane]) * Int(weight)
        }
      }

      var mask = row_masks[row]
      while mask != 0 {
        edit sum = sums[numbers[masks.first_set_bit(mask)]]
        for group in 0..panel_slots / lanes {
          for lane in 0..lanes { sum[group * lanes + lane] += weighted[group][lane] }
        }

        mask = masks.clear_first_set_bit(mask)
      }
    }
  }
}

// Adds each row's weight to the sum for every two flags that are set in it.
pub simd fn Flags.add_pairs(edit self, found: [Masks], weights: [i32]) {
  require weights.size <= block_rows

  for word, row_masks in found {
    numbers = @numbers[word][..]
    for row, weight in weights {
      var mask = row_masks[row]
      while mask != 0 {
        bit = masks.first_set_bit(mask)
        edit pairs = @pairs[first_pair(numbers[bit])..]
        add_to_each(edit pairs, numbers, row_masks[row] ^ mask, weight)
        for earlier in 0..word {
          add_to_each(edit pairs, @numbers[earlier], found[earlier][row], weight)
        }

        mask = masks.clear_first_set_bit(mask)
      }
    }
  }
}

// Passes on the sum for each flag's cell with every other cell, once, and with itself.
pub fn Flags.each_sum(self, plan: Plan, use: fn(Size, Size, Int)) {
  for number, cell in @cells {
    for slot, held in plan.cells {
      other = held else continue
      sum = @sums[slot / panel_slots * @cells.size + number][slot % panel_slots]
      use(cell, other, sum)

      // A flag is its own square, and the last cell is the constant.
      if other == plan.kinds.size - 1 { use(cell, cell, sum) }
    }

    for earlier in 0..number {
      use(cell, @cells[earlier], @pairs[first_pair(number) + earlier])
    }
  }
}

pub fn Flags.clear(edit self) {
  @sums.fill([0; panel_slots])
  @pairs.fill(0)
}

// Whether so many of a block's flags are set that multiplying them all would be quicker. Each two
// cost an addition here.
pub simd fn Flags.are_crowded(self, found: [Masks]) -> Bool {
  var count = 0
  for row_masks in found {
    for mask in row_masks { count += mask.count_ones() }
  }

  count > block_rows * (3 + @cells.size / 6)
}

// Where a flag's pairs with the earlier ones start.
inline fn first_pair(number: Size) -> Size { number * (number - 1) / 2 }

inline fn add_to_each(edit sums: [Int], numbers: [u32], mask: u64, weight: Int) {
  var rest = mask
  while rest != 0 {
    sums[numbers[masks.first_set_bit(rest)]] += weight
    rest = masks.clear_first_set_bit(rest)
  }
}
