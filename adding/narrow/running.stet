// The sums of the narrow rows' products since they were last carried into the totals.

import ../../common/model { Change, Pair, exact_total, value_at }
import ../../common/vector { Vector, lanes }
import ../products { Products }
import ./flags { Flags }
import ./plan { Kind, Move, Plan, suits }
import ./tiles { Group, Load, Tiles, strip_rows, max_strips, max_weight, weight_bits }

// A strip's cells have this many more on each side, since vectors are read across their ends. It
// also puts the first variable, which follows the constant, at the start of a cache line.
pub const margin = 63

// A caller may hold thousands of short batches, so only a longer one keeps its working space.
const strips_to_keep_space = 16

pub type Running {
  plan: Plan,
  tiles: Tiles,
  flags: Flags,
  // The strip's values as floats, in their slots.
  groups: List<Group> = [],
  strips: Size = 0,
  // The sum of the weights' sizes.
  weight: Size = 0,
  // The rows that the floats have been given since they were last carried.
  rows: ProofOnly<List<Change>> = proof_only([]),
  // Whether every carry so far was exact. Only `add_to` finds that it wasn't.
  pub readonly was_exact: ProofOnly<Bool> = proof_only(true),
}
  // The rows are ones that the floats have room for, by proofs/tiles.stet and proofs/flags.stet.
  claim every row in @rows { suits(row.values, row.weight, @plan.kinds) }
  claim @rows.size <= @tiles.load.strips * strip_rows
    and @rows.sum(row => row.weight.abs()) == @tiles.load.weight
  // The counts cover all that the floats have been given.
  claim @tiles.load == @flags.load
    and @tiles.load.strips <= @strips
    and @tiles.load.weight <= @weight
  claim @strips <= max_strips and @weight <= max_weight

// What the floats owe to a pair's total.
pub spec fn Running.total(self, pair: Pair) -> Int { exact_total(@rows, pair) }

pub spec fn Running.kinds(self) -> [Kind] { @plan.kinds }

pub spec fn Running.is_unused(self) -> Bool { @strips == 0 and @was_exact }

// The cells and weights are those of these rows.
pub spec fn holds_rows(cells: [i32], stride: Int, weights: [i32], rows: [Change]) -> Bool {
  rows.size <= weights.size and every index, row in rows {
    weights[index] == row.weight and holds_row(cells, stride, index, row.values)
  }
}

pub spec fn holds_row(cells: [i32], stride: Int, row: Int, values: [Int]) -> Bool {
  every column in 0..stride {
    cell_at(cells, stride, row, column) == value_at(values, column)
  }
}

pub spec fn cell_at(cells: [i32], stride: Int, row: Int, column: Int) -> Int {
  Int(cells.get(margin + row * stride + column) else 0)
}

pub fn Running.new(take kinds: List<Kind>) -> Running {
  claim result.kinds() == kinds and result.is_unused()

  plan = Plan.new(kinds)
  Running { tiles: Tiles.new(plan.count(:large), plan.count(:small)), flags: Flags.new(plan), plan }
}

// Starts again with a new plan, if the columns' kinds have changed.
pub fn Running.adopt(edit self, kinds: [Kind], edit products: Products) {
  claim @kinds() == kinds
  claim if @was_exact {
    old @was_exact and every pair: Pair {
      products.total(pair) + @total(pair) == (old products).total(pair) + (old self).total(pair)
    }
  }

  if kinds == @plan.kinds { return }
  was_exact = @add_to(edit products)
  self = Running.new(kinds)
  @was_exact = was_exact
}

// Adds a strip of rows whose values suit their columns' kinds. Returns false if so many flags were
// set that multiplying them would have been quicker.
internal simd fn Running.add_strip(
  edit self,
  cells: [i32],
  stride: Size,
  weights: [i32],
  rows: ProofOnly<List<Change>>,
  edit products: Products,
) -> Bool {
  require weights.size <= strip_rows
  proved require rows.size == weights.size and holds_rows(cells, stride, weights, rows)
  proved require every row in rows { suits(row.values, row.weight, @kinds()) }
  claim @kinds() == (old self).kinds()
  claim if @was_exact {
    old @was_exact and every pair: Pair {
      products.total(pair) + @total(pair)
        == (old products).total(pair) + (old self).total(pair) + exact_total(rows, pair)
    }
  }

  prove every index, weight in weights {
    Int(weight).abs() == rows[index].weight.abs() < 1 << weight_bits
  }

  prove every count in 0..=rows.size {
    rows[..count].sum(row => row.weight.abs()) == weights[..count].sum(weight => Int(weight).abs())
  }

  proof sum_bounds(weights, each => Int(each).abs(), 0, 1 << weight_bits)
  @make_room(1, weights.sum(weight => Int(weight).abs()), edit products)
  count = @plan.columns.size.ceil_div(lanes)
  if @groups.size != count { @groups = List.filled(count, [[0.0; lanes]; strip_rows]) }
  for move in @plan.moves {
    make_move(edit @groups[move.slot / lanes][..weights.size], move, cells, stride)
  }

  were_sparse = @flags.add(cells[margin..], stride, @groups, weights)
  @tiles.add(@groups, weights)
  @rows = proof_only(@rows + rows)
  if @strips < strips_to_keep_space { @groups = [] }
  were_sparse
}

pub fn Running.merge(edit self, other: Running, edit products: Products) {
  claim @kinds() == (old self).kinds()
  claim if (old self).is_unused() and other.is_unused() { @is_unused() }
  claim if @was_exact {
    old @was_exact and other.was_exact and every pair: Pair {
      products.total(pair) + @total(pair)
        == (old products).total(pair) + (old self).total(pair) + other.total(pair)
    }
  }

  if other.plan.kinds == @plan.kinds {
    @make_room(other.strips, other.weight, edit products)
    @tiles.merge(other.tiles)
    @flags.merge(other.flags)
    @rows = proof_only(@rows + other.rows)
    @was_exact = proof_only(@was_exact and other.was_exact)
  } else {
    was_exact = other.add_to(edit products)
    @was_exact = proof_only(@was_exact and was_exact)
  }
}

// Carries the sums into the totals, and returns whether this carry and every earlier one was exact.
//
// This is where the proofs stop. They show that the floats only get rows and loads that they have
// room for, but that they then give the exact sums is only tested. So each claim about a narrow
// row's share depends on this result, which is never worked out.
pub fn Running.add_to(self, edit products: Products) -> ProofOnly<Bool> {
  claim result
    == (@was_exact and every pair: Pair {
      products.total(pair) == (old products).total(pair) + @total(pair)
    })

  claim if @is_unused() { result }

  spec before = products
  if @strips > 0 { @add_floats_to(edit products) }
  proof_only(
    @was_exact and every pair: Pair { products.total(pair) == before.total(pair) + @total(pair) }
  )
}

fn Running.add_floats_to(self, edit products: Products) {
  @tiles.each_sum((a, b, sum) => {
    if @plan.columns.get(a) is some(some(first)) and @plan.columns.get(b) is some(some(second)) {
      products.add(first, second, sum)
    }
  })

  @flags.each_sum(@plan, (a, b, sum) => products.add(a, b, sum))
}

// Makes a move in every row of a strip.
inline fn make_move(edit rows: [Vector], move: Move, cells: [i32], stride: Size) {
  first_lane = move.slot % lanes
  start = margin + move.column - first_lane
  if first_lane == 0 {
    for index, edit row in rows {
      values = cells[start + index * stride..][..lanes]
      for lane in 0..lanes { row[lane] = F64(values[lane]) }
    }
  } else {
    for index, edit row in rows {
      values = cells[start + index * stride..][..lanes]
      for lane in 0..lanes {
        value = F64(values[lane])
        row[lane] = if lane >= first_lane { value } else { row[lane] }
      }
    }
  }
}

// Counts some more strips, after carrying the sums into the totals if they couldn't take them.
fn Running.make_room(edit self, strips: Size, weight: Size, edit products: Products) {
  proved require Load { strips, weight }.is_safe()
  claim @tiles.load.strips + strips <= @strips and @tiles.load.weight + weight <= @weight
  claim @kinds() == (old self).kinds()
  claim if (old self).is_unused() and strips == 0 { @is_unused() }
  claim if @was_exact {
    old @was_exact and every pair: Pair {
      products.total(pair) + @total(pair) == (old products).total(pair) + (old self).total(pair)
    }
  }

  if @strips + strips > max_strips or @weight + weight > max_weight {
    @was_exact = @add_to(edit products)
    @rows = proof_only([])
    @tiles.clear()
    @flags.clear()
    (@strips, @weight) = (0, 0)
  }

  @strips += strips
  @weight += weight
}
