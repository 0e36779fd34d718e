part of search

// `bite` is what's left of `whole`.
proof fn decides(
  whole: [Cell],
  bite: [Cell],
  remaining: Section,
  section: Section,
  job: Job,
  wall: Wall,
) {
  require every cell: Cell { bite.has(cell) == (whole.has(cell) and remaining.has(cell)) }
  claim if bite.is_empty() { has_to_stay(whole, remaining, section, job, wall) }
  claim every lighter: Section {
    if lighter.cells == remaining.cells.filter(it => not bite.has(it))
        and not (is_safe(lighter, job)
          and keeps_wall(bite, lighter, wall)
          and keeps_a_mirror(lighter, section)) {
      has_to_stay(whole, remaining, section, job, wall)
    }
  } by {
    filter_same(remaining.cells, it => not whole.has(it), it => not bite.has(it))
    prove every other: Section {
      if other.cells == lighter.cells { other == lighter }
    }

    prove keeps_wall(remaining.cells.filter(it => whole.has(it)), lighter, wall)
      == keeps_wall(bite, lighter, wall)
  }
}

proof fn takes_it_whole(before: [Cell], after: [Cell], whole: List<Cell>, section: Section) {
  require every cell: Cell {
    after.has(cell) == (before.has(cell) or (whole.has(cell) and section.has(cell)))
  }

  claim every bites: List<List<Cell>> {
    if bites.has(whole) and (before.is_empty() or is_made_of(before, bites, section)) {
      is_made_of(after, bites, section)
    }
  }
}

proof fn removes_in_two_steps(cells: [Cell], first: [Cell], second: [Cell]) {
  claim cells.filter(it => not first.has(it)).filter(it => not second.has(it))
    == cells.filter(it => not (first + second).has(it))

  if cells.size > 0 { removes_in_two_steps(cells[..cells.size - 1], first, second) }
}

proof fn few_cuts(cuts: [Cut]) {
  require goes_deeper(cuts)
  claim cuts.size <= grid_size * grid_size

  if cuts.last() is some(last) {
    prove every i in 0..cuts.size { cuts[i].removed.size > i }
    pigeonhole_in_range(last.removed, cell => cell.index(), 0, grid_size * grid_size)
  }
}
