part of planner

spec fn is_difference(rest: Section, whole: Section, part: [Cell]) -> Bool {
  every cell: Cell { rest.has(cell) == (whole.has(cell) and not part.has(cell)) }
}

proof fn difference_fits(mirror: Mirror, rest: Section, whole: Section, part: [Cell]) {
  require is_difference(rest, whole, part) and mirror.fits(whole.cells) and mirror.fits(part)
  claim mirror.fits(rest.cells)
}

proof fn stays_straight(cut: Cut, removable: Section, section: Section) {
  require is_difference(cut.remaining, section, cut.removed)
    and stays_within(cut.removed, removable, section)
  require any mirror: Mirror { mirror.fits(section.cells) and mirror.fits(removable.cells) }
  claim Moments.of(cut.remaining.cells).product == 0

  prove every mirror: Mirror {
    if mirror.fits(section.cells) and mirror.fits(removable.cells) {
      Moments.of(cut.remaining.cells).product == 0
    }
  } by {
    difference_fits(mirror, cut.remaining, section, cut.removed)
    symmetry_stops_drift(cut.remaining, mirror)
  }
}

proof fn group_stays_within(
  group: [Cell],
  removed: [Cell],
  removable: Section,
  section: Section,
  candidates: Section,
  left: Section,
) {
  require is_difference(left, section, removed) and is_difference(candidates, removable, removed)
  require stays_within(removed, removable, section)
  require group.size > 0 and is_group_of(group[0], group, candidates, left)
  claim stays_within(group, removable, section)

  prove every mirror: Mirror {
    if mirror.fits(section.cells) and mirror.fits(removable.cells) { mirror.fits(group) }
  } by {
    difference_fits(mirror, left, section, removed)
    difference_fits(mirror, candidates, removable, removed)
    images_are_twins(left, mirror)
  }
}
