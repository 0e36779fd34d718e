part of outline

spec fn is_at(cell: Cell, column: Int, row: Int) -> Int {
  if cell.column == column and cell.row == row { 1 } else { 0 }
}

spec fn is_gap(cells: [Cell], column: Int, row: Int) -> Int {
  if any cell in cells { cell.column == column and cell.row == row } { 0 } else { 1 }
}

spec fn way_in(cell: Cell, cells: [Cell], column: Int, row: Int) -> Int {
  if cell.row == row and cell.column <= column { is_gap(cells, cell.column - 1, row) } else { 0 }
}

spec fn way_out(cell: Cell, cells: [Cell], column: Int, row: Int) -> Int {
  if cell.row == row and cell.column < column { is_gap(cells, cell.column + 1, row) } else { 0 }
}

spec fn exposure(cell: Cell, cells: [Cell], column: Int, row: Int) -> Int {
  way_in(cell, cells, column, row) - way_out(cell, cells, column, row)
}

// Each step along a row passes an edge just if it goes between metal and a gap.
proof fn exposures_add_up(cells: [Cell], column: Int, row: Int) {
  require cells.all_distinct(it => it) and column >= -1
  claim cells.sum(it => exposure(it, cells, column, row)) == 1 - is_gap(cells, column, row)
  decreases column + 1

  if column >= 0 {
    exposures_add_up(cells, column - 1, row)

    // Only this cell and the one before it have the edge that the step passes.
    counted_once(cells, column, row)
    counted_once(cells, column - 1, row)
    sum_splits(
      cells,
      it => exposure(it, cells, column, row),
      1,
      it => exposure(it, cells, column - 1, row),
      is_gap(cells, column - 1, row),
      it => is_at(it, column, row),
      -is_gap(cells, column, row),
      it => is_at(it, column - 1, row),
      0,
    )
  }
}

proof fn counted_once(cells: [Cell], column: Int, row: Int) {
  require cells.all_distinct(it => it)
  claim cells.sum(it => is_at(it, column, row)) == 1 - is_gap(cells, column, row)

  if cells.size > 0 { counted_once(cells[..cells.size - 1], column, row) }
}
