// Sorts the columns of narrow rows by how their products are best worked out.

import ./tiles { block_rows, lanes, small_bits }

// A flag is always 0 or 1, and has no slot.
pub type Kind = flag | small | large

// Slots are filled a panel at a time.
pub const panel_slots = 32
pub type Panel = [[i32; panel_slots + lanes]; block_rows]

// Moves eight neighboring cells of a row to eight neighboring slots. Those that don't belong there
// are overwritten by the next move, or land in slots that hold no column.
pub data Move { cell: Size, slot: Size }

// The large columns have the first slots, and the small ones start a new group.
pub type Plan {
  pub readonly kinds: List<Kind> = [],
  // The cell that's in each slot.
  pub readonly cells: List<Size?> = [],
  // The moves that fill each panel. Their slots count from the panel's start.
  pub readonly panels: List<List<Move>> = [],
}

// The kind of a column whose values are from `low` to `high`.
pub inline fn kind_of(low: Int, high: Int, bits_in_weights: Size, can_be_flag: Bool) -> Kind {
  if can_be_flag and low >= 0 and high <= 1 { return :flag }
  if max(-low, high) <= 1 << small_bits(bits_in_weights) { :small } else { :large }
}

pub fn Plan.new(take kinds: List<Kind>) -> Plan {
  var cells = List<Size?>()
  for wanted in [Kind.large, Kind.small] {
    cells.grow_to(cells.size.round_up(lanes), none)
    for cell, kind in kinds {
      if kind == wanted { cells.push(cell) }
    }
  }

  Plan { kinds, panels: cells.chunks(panel_slots).map(moves_for), cells }
}

pub fn Plan.count(self, wanted: Kind) -> Size { @kinds.count(kind => kind == wanted) }

fn moves_for(cells: [Size?]) -> List<Move> {
  var moves = List<Move>()
  for slot, held in cells {
    cell = held else continue
    is_moved = moves.last() is some(last)
      and slot - last.slot < lanes
      and slot - last.slot == cell - last.cell
    if not is_moved { moves.push(Move { cell, slot }) }
  }

  moves
}
