// Removes groups of twins, the laziest first, for as long as the arm stays safe.
import ./cut { Cut, is_safe }
import ./flow { Hints }
import ./grid { Cell, grid_size }
import ./job { Job }
import ./mirror { Mirror, symmetry_stops_drift }
import ./moments { Moments }
import ./section { Section }
import ./twins { are_twins, images_are_twins, is_group_of, twin_groups }

part proofs/search

pub fn search(section: Section, removable: Section, job: Job, is_outward: Bool) -> List<Cut> {
  claim every cut in result {
    cut.job == job and cut.remaining == section.minus(cut.removed)
  }

  claim every cut in result { stays_within(cut.removed, removable, section) }
  claim is_finished(result.last()?.remaining else section, removable, job)
  claim goes_deeper(result)

  // A cell that holds others on may come free once they've gone, so go round until none does.
  var cuts = List<Cut>(), removed = List<Cell>(), hints = Hints()
  loop {
    invariant goes_deeper(cuts)
    invariant removed == (cuts.last()?.removed else [])

    decreases grid_size * grid_size - cuts.size

    count_before = cuts.size
    spec removed_before = removed
    (left, candidates) = (section.minus(removed), removable.minus(removed))
    groups = twin_groups(candidates, left, is_outward)
    prove every group in groups { stays_within(group, removable, section) } by {
      group_stays_within(group, removed, removable, section, candidates, left)
    }

    for at, twins in groups {
      invariant stays_within(removed, removable, section)
      invariant every cut in cuts { stays_within(cut.removed, removable, section) }
      invariant goes_deeper(cuts)
      invariant removed == (cuts.last()?.removed else [])

      invariant every i in at..groups.size {
        every cell in groups[i] { not removed.has(cell) }
      }

      invariant if cuts.size == count_before {
        removed == removed_before and every i in 0..at { is_needed(groups[i], left, job) }
      }

      proof removes_in_two_steps(section.cells, removed, twins)
      cuts.push(Cut.of(section, copy removed + twins, job, edit hints) else continue)
      removed.extend(twins)
    }

    proof few_cuts(cuts)
    if cuts.size == count_before {
      proof nothing_can_go(groups, left, candidates, removable, job)
      return cuts
    }
  }
}

// The cells are all removable, and have any symmetry that the removable metal shares with the
// section.
pub spec fn stays_within(cells: [Cell], removable: Section, section: Section) -> Bool {
  (every cell in cells { removable.has(cell) }) and every mirror: Mirror {
    if mirror.fits(section.cells) and mirror.fits(removable.cells) { mirror.fits(cells) }
  }
}

// No cell that's removable can go, along with its removable twins, and leave a safe arm.
pub spec fn is_finished(left: Section, removable: Section, job: Job) -> Bool {
  every cell in left.cells {
    if removable.has(cell) { has_to_stay(cell, left, removable, job) }
  }
}

spec fn has_to_stay(cell: Cell, left: Section, removable: Section, job: Job) -> Bool {
  opaque

  rest = left.cells.filter(it => not (removable.has(it) and are_twins(cell, it, left.cells)))
  every lighter: Section {
    if lighter.cells == rest { not is_safe(lighter, job) }
  }
}

// Each cut removes all that the one before did and more, and lists no cell twice.
pub spec fn goes_deeper(cuts: [Cut]) -> Bool {
  every i, cut in cuts {
    earlier = if i == 0 { [] } else { cuts[i - 1].removed[..] }
    cut.removed.size > earlier.size
      and cut.removed[..earlier.size] == earlier
      and cut.removed.all_distinct(it => it)
  }
}
