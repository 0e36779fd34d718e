part of seam

// The sum of what `pulls` has for the cells that are in the part.
spec fn total(part: Mask, cells: [Cell], pulls: [Int]) -> Int {
  cells.sum(cell => if part.has(cell) { pulls.get(cell.index()) else 0 } else { 0 })
}

proof fn totals_scale(part: Mask, some_cells: [Cell], cells: [Cell], pulls: [Int], scale: Int) {
  require pulls.size == grid_size * grid_size
  require every cell in some_cells { pulls[cell.index()] == lever_at(cells, cell, 0, 0) * scale }
  claim total(part, some_cells, pulls)
    == some_cells.sum(cell => if part.has(cell) { lever_at(cells, cell, 0, 0) } else { 0 }) * scale

  if some_cells.size > 0 {
    totals_scale(part, some_cells[..some_cells.size - 1], cells, pulls, scale)
  }
}

proof fn stays_unbeaten(seam: Seam, before: Section, after: Section, right: Int, down: Int) {
  require is_shift(before.cells, after.cells, right, down)
  require Moments.of(before.cells) == Moments.of(after.cells) and seam.is_unbeaten(before.cells)
  claim seam.is_unbeaten(after.cells)

  prove every part: Mask {
    pull_of(part, after.cells).abs() * seam.joints
      <= seam.pull * joints_round(part, after.cells, after.cells)
  } by {
    moves_back(before, after, right, down, part)
  }
}

// Whatever part `after` has, `before` has one like it.
proof fn moves_back(before: Section, after: Section, right: Int, down: Int, part: Mask) {
  require is_shift(before.cells, after.cells, right, down)
  require Moments.of(before.cells) == Moments.of(after.cells)
  claim any earlier: Mask {
    pull_of(earlier, before.cells) == pull_of(part, after.cells)
      and joints_round(earlier, before.cells, before.cells)
        == joints_round(part, after.cells, after.cells)
  }

  spec earlier = Mask.of(
    before.cells.filter(cell => cell.shifted(right, down) is some(moved) and part.has(moved))
  )
  prove every i in 0..before.cells.size { earlier.has(before.cells[i]) == part.has(after.cells[i]) }
  prove every i in 0..before.cells.size {
    lever_at(before.cells, before.cells[i], 0, 0) == lever_at(after.cells, after.cells[i], 0, 0)
  } by {
    shifted_sums(before.cells, after.cells, right, down)
  }

  prove every i in 0..before.cells.size {
    crossing(earlier, before.cells[i], 1, 0, before.cells)
      == crossing(part, after.cells[i], 1, 0, after.cells)
  } by {
    crosses_alike(before.cells, after.cells, right, down, earlier, part, i, 1, 0)
  }

  prove every i in 0..before.cells.size {
    crossing(earlier, before.cells[i], 0, 1, before.cells)
      == crossing(part, after.cells[i], 0, 1, after.cells)
  } by {
    crosses_alike(before.cells, after.cells, right, down, earlier, part, i, 0, 1)
  }

  sums_match(
    before.cells,
    after.cells,
    cell => if earlier.has(cell) { lever_at(before.cells, cell, 0, 0) } else { 0 },
    cell => if part.has(cell) { lever_at(after.cells, cell, 0, 0) } else { 0 },
    0,
  )
  sums_match(
    before.cells,
    after.cells,
    cell => crossing(earlier, cell, 1, 0, before.cells)
      + crossing(earlier, cell, 0, 1, before.cells),
    cell => crossing(part, cell, 1, 0, after.cells) + crossing(part, cell, 0, 1, after.cells),
    0,
  )
}

proof fn crosses_alike(
  before: [Cell],
  after: [Cell],
  right: Int,
  down: Int,
  earlier: Mask,
  part: Mask,
  at: Int,
  across: Int,
  along: Int,
) {
  require is_shift(before, after, right, down) and 0 <= at < before.size
  require 0 <= across <= 1 and 0 <= along <= 1
  require every i in 0..before.size { earlier.has(before[i]) == part.has(after[i]) }
  claim crossing(earlier, before[at], across, along, before)
    == crossing(part, after[at], across, along, after)
}

proof fn sums_match(
  before: [Cell],
  after: [Cell],
  f: fn(Cell) -> Int,
  g: fn(Cell) -> Int,
  more: Int,
) {
  require before.size == after.size
    and every i in 0..before.size { g(after[i]) == f(before[i]) + more }
  claim after.sum(g) == before.sum(f) + before.size * more

  if before.size > 0 {
    sums_match(before[..before.size - 1], after[..before.size - 1], f, g, more)
  }
}
