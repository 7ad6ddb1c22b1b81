// Multiplies columns of narrow numbers with fused multiply-adds, and never rounds.
//
// Each weighted value is cut into digits that are short enough for a strip's sum of products to
// stay within 2^53 of its unit. proofs/tiles.stet shows that the constants here leave room for
// that.

part proofs/tiles

import ../../common/model { product_is_within }
import ../../common/vector { Vector, can_round, is_held, is_nearest, lanes, rounder, whole }

// Narrow rows are multiplied a strip at a time, which is this many.
pub const strip_rows = 64

// A value is from -2^value_bits to 2^value_bits, and a weight is less than 2^weight_bits either
// way.
pub const value_bits = 29
pub const weight_bits = 27

// A sum of 2^6 products is exact if none is over 2^47.
const product_bits = 47

// Until the sums are cleared, there can be this many strips, whose weights' sizes add up to at
// most `max_weight`. A running sum is then within 2^92.
pub const max_strips = 256
pub const max_weight = 1 << 34

// What some sums have been given since they were last cleared.
pub spec data Load { strips: Int = 0, weight: Int = 0 } where strips >= 0 and weight >= 0

pub spec fn Load.of_strip(weights: [i32]) -> Load {
  Load { strips: 1, weight: weights.sum(weight => Int(weight).abs()) }
}

pub spec fn Load.plus(self, other: Load) -> Load {
  Load { strips: @strips + other.strips, weight: @weight + other.weight }
}

pub spec fn Load.is_safe(self) -> Bool { @strips <= max_strips and @weight <= max_weight }

// The units of the upper digits: the top and middle ones of three, and the top one of two.
const top_unit = 1 << 38
const middle_unit = 1 << 19
const upper_unit = 1 << 25

// The unit of a running sum's high part.
const high_unit = 1 << 42

const top_rounder = rounder * F64(top_unit)
const middle_rounder = rounder * F64(middle_unit)
const upper_rounder = rounder * F64(upper_unit)
const high_rounder = rounder * F64(high_unit)

// A strip's values for eight columns. A column's position among the groups is its *slot*.
pub type Group = [Vector; strip_rows]

// A running sum for each lane, which is high - high_rounder + low. So `high` keeps the multiples of
// 2^42, and each digit's sum leaves at most 2^41 for `low`.
type Sum { high: Vector = [high_rounder; lanes], low: Vector = [0.0; lanes] }

// A tile multiplies a group's weighted values, in `digits` digits, by `size` columns that start at
// the group `right`. A rotating tile pairs a group with itself, turned by 0 to 4 lanes, which takes
// five products where its eight columns would take eight.
type Tile { left: Size, right: Size, digits: Size, size: Size, is_rotating: Bool = false }

// A rotating tile's size.
const rotations = 5

// The running sums of the products of every two columns. The large columns have the first slots,
// and the small ones start a new group.
pub type Tiles {
  tiles: List<Tile>,
  sums: List<Sum>,
  pub readonly load: ProofOnly<Load> = proof_only(Load {}),
}
  claim @load.is_safe()

// How many bits a small column's values can have, if the weights have this many. Two small values
// and a weight then need only one digit, and a small one and a large one need two.
pub fn small_bits(bits_in_weights: Size) -> Int { (product_bits - bits_in_weights) / 2 }

pub spec fn is_in_range(value: Int) -> Bool { value.abs() <= 1 << value_bits }

pub spec fn is_light(weight: Int) -> Bool { weight.abs() < 1 << weight_bits }

// Whether a value is small enough to be in a small column, in a row of this weight.
pub spec fn is_small(value: Int, weight: Int) -> Bool {
  is_light(weight) and value.abs() <= 1 << small_bits(weight.abs().bit_width())
}

pub fn Tiles.new(large: Size, small: Size) -> Tiles {
  claim result.load == Load {}

  first_small = large.ceil_div(lanes)
  end = first_small * lanes + small
  var tiles = List<Tile>()
  for left in 0..first_small {
    tiles.push(Tile { left, right: left, digits: 3, size: rotations, is_rotating: true })
    cover(edit tiles, left, left + 1, large, 3)
    cover(edit tiles, left, first_small, end, 2)
  }

  for left in first_small..end.ceil_div(lanes) { cover(edit tiles, left, left, end, 1) }
  Tiles { sums: List.filled(tiles.sum(tile => tile.size), Sum {}), tiles }
}

// Adds tiles for the slots from the group `first` up to `end`. The registers hold 24 sums.
fn cover(edit tiles: List<Tile>, left: Size, first: Size, end: Size, digits: Size) {
  var right = first
  while right * lanes < end {
    rest = (end - right * lanes).round_up(4)
    size = if rest <= 12 and rest * digits <= 24 { rest } else { lanes }
    tiles.push(Tile { left, right, digits, size })
    right += size.ceil_div(lanes)
  }
}

// Adds a strip's weighted products. There's a weight for each row that's in use.
internal simd fn Tiles.add(edit self, groups: [Group], weights: [i32]) {
  require weights.size <= strip_rows
  proved require @load.plus(Load.of_strip(weights)).is_safe()
  claim @load == (old @load).plus(Load.of_strip(weights))

  @load = proof_only(@load.plus(Load.of_strip(weights)))
  var all_floats = [0.0; strip_rows], at = 0
  for row, weight in weights { all_floats[row] = F64(weight) }
  floats = all_floats[..weights.size]
  for tile in @tiles {
    (left, right) = (groups[tile.left][..], groups[tile.right][..])
    next = groups[tile.right + (tile.size - 1) / lanes][..]
    edit sums = @sums[at..at + tile.size]

    // Each shape has a loop of its own, so that its sums can stay in registers.
    match (tile.digits, tile.size) {
      _ if tile.is_rotating =>
        multiply<3, rotations>(left, right, next, floats, edit sums, is_rotating: true)
      (3, 8) => multiply<3, 8>(left, right, next, floats, edit sums)
      (3, 4) => multiply<3, 4>(left, right, next, floats, edit sums)
      (2, 12) => multiply<2, 12>(left, right, next, floats, edit sums)
      (2, 8) => multiply<2, 8>(left, right, next, floats, edit sums)
      (2, 4) => multiply<2, 4>(left, right, next, floats, edit sums)
      (1, 12) => multiply<1, 12>(left, right, next, floats, edit sums)
      (1, 8) => multiply<1, 8>(left, right, next, floats, edit sums)
      (1, 4) => multiply<1, 4>(left, right, next, floats, edit sums)
      else => panic("`cover` makes no other shape")
    }

    at += tile.size
  }
}

// Passes on the sum for each pair of slots, once. Slots that hold no column may be among them.
pub fn Tiles.each_sum(self, use: fn(Size, Size, i128)) {
  var at = 0
  for tile in @tiles {
    for step, sum in @sums[at..at + tile.size] {
      for lane in 0..lanes {
        left = tile.left * lanes + lane
        right = tile.right * lanes + if tile.is_rotating { (lane + step) % lanes } else { step }

        // Half a turn brings each pair together twice.
        is_repeat = if tile.is_rotating { step == 4 and lane >= 4 } else { right < left }
        if not is_repeat { use(left, right, sum.total(lane)) }
      }
    }

    at += tile.size
  }
}

// The other has the same slots.
internal simd fn Tiles.merge(edit self, other: Tiles) {
  require other.sums.size == @sums.size
  proved require @load.plus(other.load).is_safe()
  claim @load == (old @load).plus(other.load)

  @load = proof_only(@load.plus(other.load))
  for index, sum in other.sums {
    edit own = @sums[index]
    for lane in 0..lanes {
      own.high[lane] += sum.high[lane] - high_rounder
      own.low[lane] += sum.low[lane]
    }
  }
}

pub fn Tiles.clear(edit self) {
  claim @load == Load {}

  @load = proof_only(Load {})
  @sums.fill(Sum {})
}

inline fn multiply<digits, size>(
  left: [Vector],
  right: [Vector],
  next: [Vector],
  weights: [F64],
  edit sums: [Sum],
  is_rotating: Bool = false,
) {
  require weights.size <= strip_rows, sums.size == size
  require left.size == strip_rows, right.size == strip_rows, next.size == strip_rows

  var partial = [[[0.0; lanes]; digits]; size]
  for row, weight in weights {
    values = left[row]
    weighted = weighted_digits<digits>(values, weight)
    for step in 0..size {
      var factors = [0.0; lanes]
      for lane in 0..lanes {
        factors[lane] = if is_rotating {
          values[(lane + step) % lanes]
        } else if step < lanes {
          right[row][step % lanes]
        } else {
          next[row][step % lanes]
        }
      }

      for digit in 0..digits {
        for lane in 0..lanes {
          partial[step][digit][lane] =
            weighted[digit][lane].mul_add(factors[lane], partial[step][digit][lane])
        }
      }
    }
  }

  for step in 0..size {
    for digit in 0..digits { sums[step].add(partial[step][digit]) }
  }
}

// Returns digits that add up to weight * value. Each keeps its place, so none is ever shifted.
// - Three digits are each at most 2^18 of their unit, which leaves 29 bits for a large column.
// - Two are at most 2^24, and 2^4 times the weight, which leaves room for a small one.
inline fn weighted_digits<digits>(values: Vector, weight: F64) -> [Vector; 3] {
  var parts = [[0.0; lanes]; 3]
  first_rounder = if digits == 3 { top_rounder } else { upper_rounder }
  for lane in 0..lanes {
    top = values[lane].mul_add(weight, first_rounder) - first_rounder
    rest = values[lane].mul_add(weight, -top)
    middle = (rest + middle_rounder) - middle_rounder
    parts[0][lane] = if digits == 1 { values[lane] * weight } else { top }
    parts[1][lane] = if digits == 2 { rest } else { middle }
    parts[2][lane] = rest - middle
  }

  parts
}

// `high` is far larger than an amount, so what its addition rounds off can be found exactly.
inline fn Sum.add(edit self, amounts: Vector) {
  for lane in 0..lanes {
    high = @high[lane] + amounts[lane]
    @low[lane] += amounts[lane] - (high - @high[lane])
    @high[lane] = high
  }
}

inline fn Sum.total(self, lane: Size) -> i128 {
  i128(whole((@high[lane] - high_rounder) / F64(high_unit))) * high_unit + whole(@low[lane])
}
