// A cut is a removal that's safe to suggest. The page shows and applies removals only as Cuts, so
// no search or handler can offer one that breaks the rules below.
import ./deflection_limit { is_stiff_enough_in_bending }
import ./flow { Hints }
import ./grid { Cell }
import ./inertia { Inertia }
import ./job { Job }
import ./limits { copes_with_shear, meets_limits }
import ./pieces { holds_together, is_one_piece }
import ./section { Section }
import ./stress_limit { is_strong_enough }

pub type Cut {
  pub readonly job: Job,
  pub readonly removed: List<Cell>,
  pub readonly remaining: Section,
}
  claim is_one_piece(@remaining)
  claim meets_limits(@remaining, @job)

// Similar cuts are checked sooner if they share their `hints`, which never change the answer.
pub fn Cut.of(section: Section, removed: [Cell], job: Job, edit hints: Hints) -> Cut? {
  claim (result is not none) == is_safe(section.minus(removed), job)
  claim if result is some(cut) {
    cut.job == job and cut.removed == removed and cut.remaining == section.minus(removed)
  }

  remaining = section.minus(removed)
  if not is_stiff_enough_in_bending(Inertia.of(remaining), job) { return none }
  if not is_strong_enough(remaining, job) or not holds_together(remaining) { return none }
  if not copes_with_shear(remaining, job, edit hints) { return none }
  Cut { job, removed, remaining }
}

pub spec fn is_safe(remaining: Section, job: Job) -> Bool {
  opaque

  is_one_piece(remaining) and meets_limits(remaining, job)
}

// The cut was made from `section`, and leaves all of it that it doesn't remove.
pub spec fn Cut.is_from(self, section: Section, kept: [Cell]) -> Bool {
  spares(@removed, section, kept) and every cell: Cell {
    @remaining.has(cell) == (section.has(cell) and not @removed.has(cell))
  }
}

// Only metal is removed, and none that was marked to keep.
pub spec fn spares(removed: [Cell], section: Section, kept: [Cell]) -> Bool {
  every cell in removed { section.has(cell) and not kept.has(cell) }
}
