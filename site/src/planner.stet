// Chooses cells to remove, starting with those that do the least work. The search is greedy, so it
// finds a light section, which may not be the lightest.
import json { Json }
import ./cut { Cut, is_safe }
import ./grid { Cell }
import ./job { Job }
import ./mirror { Mirror, mirrors_of, symmetry_stops_drift }
import ./moments { Moments }
import ./section { Section }
import ./twins { images_are_twins, is_group_of, twin_groups }
import ./wall { Wall, is_in_wall, outer_wall }

part proofs/planner

pub table Method | label: Str {
  hollow         | "Hollow it out"
  anywhere       | "Cut anywhere"
}

pub Method is Json

// `wall` is how many cells deep the outside is left untouched, when hollowing.
pub data Approach { method: Method = :hollow, wall: Wall = 2 }
pub Approach is Json

// Returns a series of cuts, each of which goes a little further than the one before.
pub fn plan(section: Section, kept: [Cell], job: Job, approach: Approach) -> List<Cut> {
  claim every cut in result {
    cut.job == job and cut.remaining == section.minus(cut.removed)
  }

  claim every cut in result { cut.is_from(section, kept) }
  claim if not is_safe(section, job) { result.is_empty() }
  claim if approach.method == :hollow {
    every cut in result {
      every cell in cut.removed { not is_in_wall(cell, section, approach.wall) }
    }
  }

  // A symmetric arm doesn't start to drift, whichever cells are kept.
  claim if any mirror: Mirror { mirror.fits(section.cells) } {
    every cut in result { Moments.of(cut.remaining.cells).product == 0 }
  }

  if Cut.of(section, [], job) is none { return [] }
  removable = removable_metal(section, kept, approach)
  cuts = search(section, removable, job, approach.method)
  prove every cut in cuts {
    if any mirror: Mirror { mirror.fits(section.cells) } {
      Moments.of(cut.remaining.cells).product == 0
    }
  } by {
    stays_straight(cut, removable, section)
  }

  cuts
}

// It's metal that's neither kept nor part of the wall.
pub spec fn is_free(cell: Cell, section: Section, kept: [Cell], approach: Approach) -> Bool {
  section.has(cell)
    and not kept.has(cell)
    and not (approach.method == :hollow and is_in_wall(cell, section, approach.wall))
}

// In a symmetric section, the mirror image of a kept cell has to stay too. If there are two
// mirrors, one is enough, so this goes by the one that lets more go.
fn removable_metal(section: Section, kept: [Cell], approach: Approach) -> Section {
  require not section.is_empty()
  claim every cell in result.cells { is_free(cell, section, kept, approach) }
  claim if any mirror: Mirror { mirror.fits(section.cells) } {
    any mirror: Mirror { mirror.fits(section.cells) and mirror.fits(result.cells) }
  }

  var free = section.minus(kept)
  if approach.method == :hollow { free = free.minus(outer_wall(section, approach.wall)) }
  mirror = mirrors_of(section).max_by(it => it.paired(free).count()) else return free
  mirror.paired(free)
}

fn search(section: Section, removable: Section, job: Job, method: Method) -> List<Cut> {
  claim every cut in result {
    cut.job == job and cut.remaining == section.minus(cut.removed)
  }

  claim every cut in result { stays_within(cut.removed, removable, section) }

  // A cell that holds others on may come free once they've gone, so go round until none does.
  var cuts = List<Cut>(), removed = List<Cell>()
  loop {
    invariant stays_within(removed, removable, section)
    invariant every cut in cuts { stays_within(cut.removed, removable, section) }

    count_before = cuts.size
    (left, candidates) = (section.minus(removed), removable.minus(removed))
    groups = twin_groups(candidates, left, method == :hollow)
    prove every group in groups { stays_within(group, removable, section) } by {
      group_stays_within(group, removed, removable, section, candidates, left)
    }

    for twins in groups {
      invariant stays_within(removed, removable, section)
      invariant every cut in cuts { stays_within(cut.removed, removable, section) }

      cuts.push(Cut.of(section, copy removed + twins, job) else continue)
      removed.extend(twins)
    }

    if cuts.size == count_before { return cuts }
  }
}

// The cells are all removable, and have any symmetry that the removable metal shares with the
// section.
spec fn stays_within(cells: [Cell], removable: Section, section: Section) -> Bool {
  (every cell in cells { removable.has(cell) }) and every mirror: Mirror {
    if mirror.fits(section.cells) and mirror.fits(removable.cells) { mirror.fits(cells) }
  }
}
