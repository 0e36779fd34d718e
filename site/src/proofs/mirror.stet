part of mirror

proof fn balances_on_mirror(section: Section, mirror: Mirror) {
  spec cells = section.cells

  require mirror.fits(cells)

  claim every a: Cell {
    every b: Cell {
      if mirror.swaps(a, b) { are_opposite(a, b, cells) }
    }
  }

  if mirror.is_upright {
    cancels_out(cells, mirror, it => 2 * it.column - mirror.total)
  } else {
    cancels_out(cells, mirror, it => 2 * it.row - mirror.total)
  }
}

// If the mirror turns `f` into its negative, then the cells cancel in pairs.
proof fn cancels_out(cells: [Cell], mirror: Mirror, f: fn(Cell) -> Int) {
  require cells.all_distinct(it => it) and mirror.fits(cells)
  require every a: Cell {
    every b: Cell {
      if mirror.swaps(a, b) { f(a) == -f(b) }
    }
  }

  claim cells.sum(f) == 0
  decreases cells.size

  if cells.last() is some(last) {
    spec rest = cells[..cells.size - 1]
    if rest.find_where(it => mirror.swaps(last, it)) is some(at) {
      cancels_out(rest.without(at), mirror, f)
      sum_without(rest, at, f)
    } else {
      cancels_out(rest, mirror, f)
    }
  }
}
