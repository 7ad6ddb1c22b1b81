// Shares work on a matrix among cores, if there's enough of it.

import parallel

// With fewer columns than this, starting the other cores takes longer than they save.
pub const least_columns = 20

// Returns `f` of each number below `count`.
pub inline fn filled_by<T>(columns: Size, count: Size, f: pure fn(Int) -> T) -> List<T> {
  if columns < least_columns { List.filled_by(count, f) } else { parallel.filled_by(count, f) }
}
