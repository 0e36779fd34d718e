part of search

pub spec fn is_difference(rest: Section, whole: Section, part: [Cell]) -> Bool {
  every cell: Cell { rest.has(cell) == (whole.has(cell) and not part.has(cell)) }
}

proof fn difference_fits(mirror: Mirror, rest: Section, whole: Section, part: [Cell]) {
  require is_difference(rest, whole, part) and mirror.fits(whole.cells) and mirror.fits(part)
  claim mirror.fits(rest.cells)
}

pub proof fn stays_straight(cut: Cut, removable: Section, section: Section) {
  require is_difference(cut.remaining, section, cut.removed)
    and stays_within(cut.removed, removable, section)
  require any mirror: Mirror { mirror.fits(section.cells) and mirror.fits(removable.cells) }
  claim Moments.of(cut.remaining.cells).product == 0

  prove every mirror: Mirror {
    if mirror.fits(section.cells) and mirror.fits(removable.cells) {
      Moments.of(cut.remaining.cells).product == 0
    }
  } by {
    difference_fits(mirror, cut.remaining, section, cut.removed)
    symmetry_stops_drift(cut.remaining, mirror)
  }
}

proof fn group_stays_within(
  group: [Cell],
  removed: [Cell],
  removable: Section,
  section: Section,
  candidates: Section,
  left: Section,
) {
  require is_difference(left, section, removed) and is_difference(candidates, removable, removed)
  require stays_within(removed, removable, section)
  require group.size > 0 and is_group_of(group[0], group, candidates, left)
  claim stays_within(group, removable, section)

  prove every mirror: Mirror {
    if mirror.fits(section.cells) and mirror.fits(removable.cells) { mirror.fits(group) }
  } by {
    difference_fits(mirror, left, section, removed)
    difference_fits(mirror, candidates, removable, removed)
    images_are_twins(left, mirror)
  }
}

spec fn is_needed(group: [Cell], left: Section, job: Job) -> Bool {
  every lighter: Section {
    if lighter.cells == left.cells.filter(it => not group.has(it)) { not is_safe(lighter, job) }
  }
}

proof fn removes_in_two_steps(cells: [Cell], first: [Cell], second: [Cell]) {
  claim cells.filter(it => not first.has(it)).filter(it => not second.has(it))
    == cells.filter(it => not (first + second).has(it))

  if cells.size > 0 { removes_in_two_steps(cells[..cells.size - 1], first, second) }
}

proof fn nothing_can_go(
  groups: [List<Cell>],
  left: Section,
  candidates: Section,
  removable: Section,
  job: Job,
) {
  require every cell in left.cells { candidates.has(cell) == removable.has(cell) }
  require every cell in candidates.cells {
    any group in groups { is_group_of(cell, group, candidates, left) }
  }

  require every group in groups { is_needed(group, left, job) }
  claim is_finished(left, removable, job)

  prove every cell in left.cells {
    every group in groups {
      if is_group_of(cell, group, candidates, left) { has_to_stay(cell, left, removable, job) }
    }
  } by {
    filter_same(
      left.cells,
      it => not group.has(it),
      it => not (removable.has(it) and are_twins(cell, it, left.cells)),
    )
  }
}

proof fn few_cuts(cuts: [Cut]) {
  require goes_deeper(cuts)
  claim cuts.size <= grid_size * grid_size

  if cuts.last() is some(last) {
    prove every i in 0..cuts.size { cuts[i].removed.size > i }
    pigeonhole_in_range(last.removed, cell => cell.index(), 0, grid_size * grid_size)
  }
}
