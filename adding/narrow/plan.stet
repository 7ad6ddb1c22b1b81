// Sorts the columns of narrow rows by how their products are best worked out.

import ../../common/model { value_at }
import ../../common/vector { lanes }
import ./tiles { is_in_range, is_light, is_small }

// A flag is always 0 or 1, and has no slot.
pub type Kind = flag | small | large

// Whether the floats can take this row, if its columns are of these kinds.
pub spec fn suits(values: [Int], weight: Int, kinds: [Kind]) -> Bool {
  kinds.size == values.size + 1 and is_light(weight) and every column, kind in kinds {
    value = value_at(values, column)
    match kind {
      :flag => value == 0 or value == 1
      :small => is_small(value, weight)
      :large => is_in_range(value)
    }
  }
}

// Moves neighboring columns of a row to the slots from this one to its group's end. Those that
// don't belong there are overwritten by the next move, or land in slots that hold no column.
pub data Move { column: Size, slot: Size }

// The large columns have the first slots, and the small ones start a new group.
pub type Plan {
  pub readonly kinds: List<Kind> = [],
  // The column that's in each slot.
  pub readonly columns: List<Size?> = [],
  pub readonly moves: List<Move> = [],
}

pub fn Plan.new(take kinds: List<Kind>) -> Plan {
  claim result.kinds == kinds

  var columns = List<Size?>()
  for wanted in [Kind.large, Kind.small] {
    columns.grow_to(columns.size.round_up(lanes), none)
    for column, kind in kinds {
      if kind == wanted { columns.push(column) }
    }
  }

  Plan { kinds, moves: moves_for(columns), columns }
}

pub fn Plan.count(self, wanted: Kind) -> Size { @kinds.count(kind => kind == wanted) }

fn moves_for(columns: [Size?]) -> List<Move> {
  var moves = List<Move>()
  for slot, held in columns {
    column = held else continue
    is_moved = moves.last() is some(last)
      and slot / lanes == last.slot / lanes
      and slot - last.slot == column - last.column
    if not is_moved { moves.push(Move { column, slot }) }
  }

  moves
}
