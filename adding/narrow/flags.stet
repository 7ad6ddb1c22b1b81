// Sums the products that have a *flag* in them, which is a column of 0s and 1s such as a region's
// indicator. Few flags are set in any row, so this only visits those that are.

import masks

part proofs/flags

import ../../common/model { product_is_within }
import ../../common/vector {
  Vector, can_round, is_held, is_nearest, lanes, rounder, vector_cells, whole,
}
import ./plan { Plan }
import ./tiles {
  Group, Load, strip_rows, fits, is_in_range, is_light, is_small, max_strips, small_bits,
  value_bits,
}

// A mask has a bit for each of this many cells.
const mask_cells = 64

// A large value is multiplied by its weight in two parts: the nearest multiple of this, and the
// rest. Within `max_strips` and `max_weight`, neither part's sum is then over 2^53 of its unit. Nor
// is a small value's, with the whole weight.
const weight_step = 1 << 11

// Each flag that's set costs a pass over its row, and an addition for each other one that's set.
// Multiplying the flags as small columns costs the same whichever are set, but more for each flag
// there is. These estimate where that becomes quicker: when the average row has more set than a
// few, plus one in six. They only affect the speed.
const few_set_flags = 3
const flags_per_set_flag = 6

// A flag that's set in a row, and where its sums start.
data Mark { row: u8 where it < strip_rows, first_sum: Size }

// The flags are numbered in the order of their columns. Each has a pair with every earlier one.
data Flag { number: Size = 0, first_pair: Size = 0, first_sum: Size = 0 }

// The flags among 64 variables, and which of them are set in each row of the latest strip.
type Word {
  filter: u64 = 0,
  flags: [Flag; mask_cells] = [Flag {}; mask_cells],
  masks: [u64; strip_rows] = [0; strip_rows],
}

pub type Flags {
  // Each flag's column.
  columns: List<Size>,
  words: List<Word>,
  large_groups: Size,
  // For each flag, the groups' weighted sums over the rows where it's set. A large group has a
  // vector for each part of the weight.
  sums: List<Vector>,
  sums_per_flag: Size,
  // The weight of the rows where two different flags are both set.
  pairs: List<Int>,
  // Space that's reused from one strip to the next.
  marks: List<Mark> = [],
  pub readonly load: ProofOnly<Load> = proof_only(Load {}),
}
  claim @load.is_safe()

pub fn Flags.new(plan: Plan) -> Flags {
  claim result.load == Load {}

  large_groups = plan.count(:large).ceil_div(lanes)
  sums_per_flag = 2 * large_groups + plan.count(:small).ceil_div(lanes)
  var columns = List<Size>()
  var words = List.filled((plan.kinds.size - 1).ceil_div(mask_cells), Word {})
  for index, kind in plan.kinds[1..] {
    if kind is not :flag { continue }
    edit word = words[index / mask_cells]
    word.filter |= u64(1) << (index % mask_cells)
    word.flags[index % mask_cells] = Flag {
      number: columns.size,
      first_pair: pairs_among(columns.size),
      first_sum: columns.size * sums_per_flag,
    }

    columns.push(index + 1)
  }

  sums = List.filled(columns.size * sums_per_flag, [0.0; lanes])
  Flags {
    pairs: List.filled(pairs_among(columns.size), 0),
    columns,
    words,
    large_groups,
    sums,
    sums_per_flag,
  }
}

// Adds a strip's products, and returns whether few enough flags were set for that to be quick.
// A mask is read across the last row's end, so `cells` has to go on after it.
internal fn Flags.add(
  edit self,
  cells: [i32],
  stride: Size,
  groups: [Group],
  weights: [i32],
) -> Bool {
  proved require @load.plus(Load.of_strip(weights)).is_safe()
  claim @load == (old @load).plus(Load.of_strip(weights))

  @load = proof_only(@load.plus(Load.of_strip(weights)))
  if @columns.is_empty() { return true }
  var count = 0
  for index, edit word in @words {
    count += find_set(
      edit word.masks[..weights.size],
      word.filter,
      cells[1 + index * mask_cells..],
      stride,
    )
  }

  @marks.grow_to(count, Mark { row: 0, first_sum: 0 })
  var listed = 0
  for index, word in @words {
    listed += word.list(edit @marks[listed..], edit @pairs, weights)
    for earlier in @words[..index] { word.pair_with(earlier, edit @pairs, weights) }
  }

  add_marks(edit @sums, @marks[..count], groups, @large_groups, weights)
  count <= strip_rows * (few_set_flags + @columns.size / flags_per_set_flag)
}

// Passes on the sum for each flag's column with every other column, once, and with itself.
pub fn Flags.each_sum(self, plan: Plan, use: fn(Size, Size, i128)) {
  for flag, column in @columns {
    sums = @sums.chunk(flag, @sums_per_flag)
    for slot, held in plan.columns {
      other = held else continue
      (group, lane) = (slot / lanes, slot % lanes)
      sum = if group < @large_groups {
        high = whole(sums[2 * group][lane] / F64(weight_step))
        i128(high) * weight_step + whole(sums[2 * group + 1][lane])
      } else {
        i128(whole(sums[@large_groups + group][lane]))
      }

      use(column, other, sum)

      // A flag is its own square, and column 0 is the constant.
      if other == 0 { use(column, column, sum) }
    }

    for earlier in 0..flag {
      use(column, @columns[earlier], @pairs[pairs_among(flag) + earlier])
    }
  }
}

// The other has the same plan.
internal simd fn Flags.merge(edit self, other: Flags) {
  require other.sums.size == @sums.size, other.pairs.size == @pairs.size
  proved require @load.plus(other.load).is_safe()
  claim @load == (old @load).plus(other.load)

  @load = proof_only(@load.plus(other.load))
  for index, sum in other.sums { add_multiple(edit @sums[index], sum, 1.0) }
  for index, weight in other.pairs { @pairs[index] += weight }
}

pub fn Flags.clear(edit self) {
  claim @load == Load {}

  @load = proof_only(Load {})
  @sums.fill([0.0; lanes])
  @pairs.fill(0)
}

fn pairs_among(flags: Size) -> Size { flags * (flags - 1) / 2 }

// Finds the flags that are set in each row, and returns how many are.
simd fn find_set(edit found: [u64], filter: u64, cells: [i32], stride: Size) -> Size {
  var count = 0
  for row in 0..found.size {
    own = cells[row * stride..row * stride + mask_cells]
    var mask: u64 = 0
    for part in 0..mask_cells / vector_cells {
      // Without this copy, the comparisons are made one at a time.
      var values = [i32(0); vector_cells]
      for lane in 0..vector_cells { values[lane] = own[vector_cells * part + lane] }
      mask |= u64(masks.bitmask_x16(lane => values[lane] == 1)) << (vector_cells * part)
    }

    found[row] = mask & filter
    count += (mask & filter).count_ones()
  }

  count
}

// Makes a mark for each flag that's set, and returns how many that is. It also adds a row's weight
// for each two of them.
simd fn Word.list(self, edit marks: [Mark], edit pairs: [Int], weights: [i32]) -> Size {
  require weights.size <= strip_rows

  var count = 0
  for row, weight in weights {
    var rest = @masks[row]
    while rest != 0 {
      flag = @flags[masks.first_set_bit(rest)]
      marks[count] = Mark { row: u8(row), first_sum: flag.first_sum }
      count += 1
      rest = masks.clear_first_set_bit(rest)
      @add_pairs(flag, rest, edit pairs, weight)
    }
  }

  count
}

// Adds a row's weight for each two flags that are set, where one is in an earlier word.
simd fn Word.pair_with(self, earlier: Word, edit pairs: [Int], weights: [i32]) {
  for row, weight in weights {
    var rest = earlier.masks[row]
    while rest != 0 {
      @add_pairs(earlier.flags[masks.first_set_bit(rest)], @masks[row], edit pairs, weight)
      rest = masks.clear_first_set_bit(rest)
    }
  }
}

inline fn Word.add_pairs(self, earlier: Flag, later: u64, edit pairs: [Int], weight: Int) {
  var rest = later
  while rest != 0 {
    pairs[@flags[masks.first_set_bit(rest)].first_pair + earlier.number] += weight
    rest = masks.clear_first_set_bit(rest)
  }
}

// Adds each marked row's weighted values to its flag's sums.
simd fn add_marks(
  edit sums: [Vector],
  marks: [Mark],
  groups: [Group],
  large: Size,
  weights: [i32],
) {
  require weights.size <= strip_rows

  var unsplit = [[0.0; strip_rows]; 1], split = [[0.0; strip_rows]; 2]
  for row, weight in weights { unsplit[0][row] = F64(weight) }
  for row, weight in unsplit[0] {
    split[0][row] = (weight + rounder * F64(weight_step)) - rounder * F64(weight_step)
    split[1][row] = weight - split[0][row]
  }

  add_groups(edit sums, marks, groups[..large], split)
  add_groups(edit sums[2 * large..], marks, groups[large..], unsplit)
}

// Takes two groups in each pass over the marks.
inline fn add_groups<parts>(
  edit sums: [Vector],
  marks: [Mark],
  groups: [Group],
  weights: [[F64; strip_rows]; parts],
) {
  for first in 0..groups.size by 2 {
    if first + 1 < groups.size {
      add_rows<parts, 2>(edit sums[first * parts..], marks, groups[first..first + 2], weights)
    } else {
      add_rows<parts, 1>(edit sums[first * parts..], marks, groups[first..first + 1], weights)
    }
  }
}

inline fn add_rows<parts, count>(
  edit sums: [Vector],
  marks: [Mark],
  groups: [Group],
  weights: [[F64; strip_rows]; parts],
) {
  require groups.size == count

  for mark in marks {
    edit own = sums[mark.first_sum..mark.first_sum + parts * count]
    for group in 0..count {
      values = groups[group][mark.row]
      for part in 0..parts {
        add_multiple(edit own[group * parts + part], values, weights[part][mark.row])
      }
    }
  }
}

inline fn add_multiple(edit sums: Vector, values: Vector, weight: F64) {
  for lane in 0..lanes { sums[lane] = values[lane].mul_add(weight, sums[lane]) }
}
