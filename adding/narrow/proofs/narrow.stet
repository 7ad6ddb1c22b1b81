// Why the cells of a strip are the values of its rows.

part of narrow

// Every row has its constant, and zeros after its variables.
spec fn is_framed(cells: [i32], stride: Int, width: Int) -> Bool {
  cells.size == strip_rows * stride + 2 * margin and every row in 0..strip_rows {
    cell_at(cells, stride, row, 0) == 1
      and every column in width + 1..stride { cell_at(cells, stride, row, column) == 0 }
  }
}

// A row's cells have the low half of each value.
spec fn is_copied(cells: [i32], stride: Int, row: Int, values: [Int]) -> Bool {
  every column in 0..stride {
    cell_at(cells, stride, row, column) == i32.wrap(value_at(values, column))
  }
}

proof fn row_is_copied(before: [i32], after: [i32], stride: Int, row: Int, values: [Int]) {
  spec start = margin + row * stride + 1

  require is_framed(before, stride, values.size),
    before.size == after.size,
    0 <= row < strip_rows,
    values.size < stride
  require every at in 0..after.size {
    after[at]
      == if start <= at < start + values.size { i32.wrap(values[at - start]) } else { before[at] }
  }

  claim is_copied(after, stride, row, values) and is_framed(after, stride, values.size)

  prove every column in 0..stride {
    cell_at(after, stride, row, column) == i32.wrap(value_at(values, column))
  } by {
    prove column != 0 or cell_at(before, stride, row, 0) == 1
    prove column <= values.size or cell_at(before, stride, row, column) == 0
  }
}

// A row that's in range has no outliers, and so its cells are its values.
proof fn allowed_row_is_whole(
  limits: Limits,
  cells: [i32],
  stride: Int,
  row: Int,
  values: [Int],
  weight: Int,
) {
  require limits.allows_row(values, weight), is_copied(cells, stride, row, values)
  claim without_outliers(values) == values and holds_row(cells, stride, row, values)
}

proof fn other_rows_stay(before: [i32], after: [i32], stride: Int, row: Int) {
  spec start = margin + row * stride

  require before.size == after.size
  require every at in 0..after.size { start <= at < start + stride or after[at] == before[at] }

  claim every other in 0..strip_rows {
    every column in 0..stride {
      other == row
        or cell_at(after, stride, other, column) == cell_at(before, stride, other, column)
    }
  }
}
