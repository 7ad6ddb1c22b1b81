test "the moves put each cell in its slot" (kinds: List<Kind>, repeats: u8) {
  plan = Plan.new(kinds.flat_map(kind => List.filled(1 + repeats % 11, kind)))
  var slots = List.filled(plan.cells.size.round_up(lanes), -1)
  for move in plan.moves {
    for step in 0..lanes - move.slot % lanes { slots[move.slot + step] = move.cell + step }
  }

  for slot, cell in plan.cells { expect cell is none or cell == slots[slot] }
}

test "large columns come first, and small ones start a group" {
  plan = Plan.new([:small, :large, :large, :small])
  expect plan.cells.map(cell => cell else -1) == [1, 2, -1, -1, -1, -1, -1, -1, 0, 3]
}
