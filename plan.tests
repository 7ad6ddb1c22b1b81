test "the moves put each cell in its slot" (kinds: List<Kind>, repeats: u8) {
  plan = Plan.new(kinds.flat_map(kind => List.filled(1 + repeats % 11, kind)))
  for panel, moves in plan.panels {
    var slots = [-1; panel_slots + lanes]
    for move in moves {
      for lane in 0..lanes { slots[move.slot + lane] = move.cell + lane }
    }

    for slot, cell in plan.cells.chunk_up_to(panel, panel_slots) {
      expect cell is none or cell == slots[slot]
    }
  }
}

test "large columns come first, and small ones start a group" {
  plan = Plan.new([:small, :large, :large, :small])
  expect plan.cells.map(cell => cell else -1) == [1, 2, -1, -1, -1, -1, -1, -1, 0, 3]
}
