part of seam

// The sum of what `pulls` has for the cells that are in the part.
spec fn total(part: Mask, cells: [Cell], pulls: [Int]) -> Int {
  cells.sum(cell => if part.has(cell) { pulls.get(cell.index()) else 0 } else { 0 })
}

proof fn totals_scale(part: Mask, some_cells: [Cell], cells: [Cell], pulls: [Int], scale: Int) {
  require pulls.size == grid_size * grid_size
  require every cell in some_cells { pulls[cell.index()] == lever_at(cells, cell, 0, 0) * scale }
  claim total(part, some_cells, pulls)
    == some_cells.sum(cell => if part.has(cell) { lever_at(cells, cell, 0, 0) } else { 0 }) * scale

  if some_cells.size > 0 {
    totals_scale(part, some_cells[..some_cells.size - 1], cells, pulls, scale)
  }
}
