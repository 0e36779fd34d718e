part of planner

// The cut takes only free metal, the cutter fits it, and it gives a symmetric arm no drift.
spec fn keeps_plan_rules(cut: Cut, section: Section, free: Section, cutter: Cutter) -> Bool {
  (every cell in cut.removed { free.has(cell) })
    and fits_cutter(cut.removed, cut.remaining, cutter)
    and if any mirror: Mirror { mirror.fits(section.cells) } {
      Moments.of(cut.remaining.cells).product == 0
    }
}

proof fn clears_the_cutter(bite: [Cell], section: Section, remaining: Section, cutter: Cutter) {
  require is_whole(bite, section, cutter)
    and every cell in remaining.cells { section.has(cell) and not bite.has(cell) }
  claim fits_cutter(bite, remaining, cutter)
}

proof fn bites_add_up(
  cut: Cut,
  bites: [List<Cell>],
  section: Section,
  free: Section,
  job: Job,
  approach: Approach,
) {
  require every bite in bites { is_bite(bite, section, free, approach.cutter) }
  require keeps_rules(cut, section, job, approach.wall) and is_made_of(cut.removed, bites, section)
  claim keeps_plan_rules(cut, section, free, approach.cutter)

  prove every bite in bites {
    if every cell in bite { not cut.remaining.has(cell) } {
      fits_cutter(bite, cut.remaining, approach.cutter)
    }
  } by {
    clears_the_cutter(bite, section, cut.remaining, approach.cutter)
  }

  prove every mirror: Mirror {
    if mirror.fits(cut.remaining.cells) { Moments.of(cut.remaining.cells).product == 0 }
  } by {
    symmetry_stops_drift(cut.remaining, mirror)
  }
}

proof fn still_has_every_placing(
  part: [List<Cell>],
  bites: [List<Cell>],
  section: Section,
  free: Section,
  cutter: Cutter,
  mirrors: [Mirror],
) {
  require has_every_placing(part, section, free, cutter, mirrors)
    and every bite in part { bites.has(bite) }
  claim has_every_placing(bites, section, free, cutter, mirrors)
}

spec fn are_enough(bites: [List<Cell>], section: Section, free: Section, cutter: Cutter) -> Bool {
  has_every_placing(bites, section, free, cutter, mirrors_of(section))
    and if any mirror in mirrors_of(section) { not mirror.fits(free.cells) } {
      every mirror in mirrors_of(section) {
        has_every_placing(bites, section, free, cutter, [mirror])
      }
    }
}

proof fn nothing_can_go(
  remaining: Section,
  bites: [List<Cell>],
  section: Section,
  free: Section,
  kept: [Cell],
  job: Job,
  approach: Approach,
) {
  require not section.is_empty() and are_enough(bites, section, free, approach.cutter)
  require every cell: Cell { free.has(cell) == is_free(cell, section, kept, approach) }
  require (every cell in section.cells { remaining.has(cell) or free.has(cell) })
    and every cell in remaining.cells { section.has(cell) }
  require every bite in bites { has_to_stay(bite, remaining, section, job, approach.wall) }
  claim is_finished(remaining, mirrors_of(section), section, kept, job, approach)
  claim if spoils_a_mirror(section, kept, approach) {
    every mirror in mirrors_of(section) {
      is_finished(remaining, [mirror], section, kept, job, approach)
    }
  }

  no_placing_can_go(remaining, mirrors_of(section), bites, section, free, kept, job, approach)
  if spoils_a_mirror(section, kept, approach) {
    prove every mirror in mirrors_of(section) {
      is_finished(remaining, [mirror], section, kept, job, approach)
    } by {
      no_placing_can_go(remaining, [mirror], bites, section, free, kept, job, approach)
    }
  }
}

proof fn no_placing_can_go(
  remaining: Section,
  mirrors: [Mirror],
  bites: [List<Cell>],
  section: Section,
  free: Section,
  kept: [Cell],
  job: Job,
  approach: Approach,
) {
  require every cell: Cell { free.has(cell) == is_free(cell, section, kept, approach) }
  require (every cell in section.cells { remaining.has(cell) or free.has(cell) })
    and every cell in remaining.cells { section.has(cell) }
  require every bite in bites { has_to_stay(bite, remaining, section, job, approach.wall) }
  require has_every_placing(bites, section, free, approach.cutter, mirrors)
  claim is_finished(remaining, mirrors, section, kept, job, approach)

  prove every y in 1 - approach.cutter..grid_size {
    every x in 1 - approach.cutter..grid_size {
      square = Square { left: x, top: y, width: approach.cutter }
      bite = remaining.cells.filter(it => square.reaches(it, mirrors))
      if every cell in bite { is_free(cell, section, kept, approach) } {
        has_to_stay(bite, remaining, section, job, approach.wall)
      }
    }
  } by {
    square_has_to_stay(
      Square { left: x, top: y, width: approach.cutter },
      remaining,
      mirrors,
      bites,
      section,
      free,
      job,
      approach.wall,
    )
  }
}

proof fn square_has_to_stay(
  square: Square,
  remaining: Section,
  mirrors: [Mirror],
  bites: [List<Cell>],
  section: Section,
  free: Section,
  job: Job,
  wall: Wall,
) {
  spec taken = remaining.cells.filter(it => square.reaches(it, mirrors))

  require (every cell in section.cells { remaining.has(cell) or free.has(cell) })
    and every cell in remaining.cells { section.has(cell) }
  require every bite in bites { has_to_stay(bite, remaining, section, job, wall) }
  require square.is_among(bites, section, free, mirrors)
  require every cell in taken { free.has(cell) }

  claim has_to_stay(taken, remaining, section, job, wall)

  prove every bite in bites {
    if square.takes(bite, section, mirrors) { has_to_stay(taken, remaining, section, job, wall) }
  } by {
    filter_same(remaining.cells, it => bite.has(it), it => taken.has(it))
  }
}

proof fn nothing_is_spoiled(section: Section, free: Section, kept: [Cell], approach: Approach) {
  require not section.is_empty() and not spoils_a_mirror(section, kept, approach)
  require every cell: Cell { free.has(cell) == is_free(cell, section, kept, approach) }
  claim every mirror in mirrors_of(section) { mirror.fits(free.cells) }
}

proof fn stays_even(cut: Cut, bites: [List<Cell>], section: Section) {
  require not section.is_empty() and is_made_of(cut.removed, bites, section)
  require every cell: Cell {
    cut.remaining.has(cell) == (section.has(cell) and not cut.removed.has(cell))
  }

  require every bite in bites { is_even(bite, section, mirrors_of(section)) }
  claim keeps_every_mirror(cut.remaining, section)

  prove every mirror in mirrors_of(section) {
    every cell in cut.removed {
      every image in section.cells {
        if mirror.swaps(image, cell) { cut.removed.has(image) }
      }
    }
  }
}
