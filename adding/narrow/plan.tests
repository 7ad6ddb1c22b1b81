test "the moves put each column in its slot" (kinds: List<Kind>, repeats: u8) {
  plan = Plan.new(kinds.flat_map(kind => List.filled(1 + repeats % 11, kind)))
  var slots = List.filled(plan.columns.size.round_up(lanes), -1)
  for move in plan.moves {
    for step in 0..lanes - move.slot % lanes { slots[move.slot + step] = move.column + step }
  }

  for slot, column in plan.columns { expect column is none or column == slots[slot] }
}

test "large columns come first, and small ones start a group" {
  plan = Plan.new([:small, :large, :large, :small])
  expect plan.columns.map(column => column else -1) == [1, 2, -1, -1, -1, -1, -1, -1, 0, 3]
}
