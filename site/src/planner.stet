// Chooses cells to remove, starting with those that do the least work. The search is greedy, so it
// finds a light section, which may not be the lightest.
import json { Json }
import ./cut { Cut, is_safe }
import ./cutter {
  Cutter, Square, bites_of, fits_cutter, has_every_placing, is_bite, is_even, is_whole,
}
import ./flow { Hints }
import ./grid { Cell, grid_size }
import ./job { Job }
import ./mirror { Mirror, mirrors_of, symmetry_stops_drift }
import ./moments { Moments }
import ./search { goes_deeper, has_to_stay, is_made_of, keeps_rules, search }
import ./section { Section }
import ./thickness { keeps_wall }
import ./wall { Wall, is_in_wall, outer_wall }

part proofs/planner

pub table Method | label: Str {
  hollow         | "Hollow it out"
  anywhere       | "Cut anywhere"
}

pub Method is Json

// `wall` is the thinnest metal that a cut may make, and how deep the outside is left untouched when
// hollowing. It's in cells, and so is the cutter's width.
pub data Approach { method: Method = :hollow, wall: Wall = 2, cutter: Cutter = 2 }
pub Approach is Json

// Returns a series of cuts, each of which goes a little further than the one before.
pub fn plan(section: Section, kept: [Cell], job: Job, approach: Approach) -> List<Cut> {
  claim every cut in result {
    cut.job == job and cut.remaining == section.minus(cut.removed)
  }

  claim every cut in result { cut.is_from(section, kept) }
  claim if not is_safe(section, job) { result.is_empty() }
  claim if approach.method == :hollow {
    every cut in result {
      every cell in cut.removed { not is_in_wall(cell, section, approach.wall) }
    }
  }

  // The cutter fits every cut, and none makes metal that's thinner than the wall.
  claim every cut in result { fits_cutter(cut.removed, cut.remaining, approach.cutter) }
  claim every cut in result { keeps_wall(cut.removed, cut.remaining, approach.wall) }

  // A symmetric arm doesn't start to drift, whichever cells are kept.
  claim if any mirror: Mirror { mirror.fits(section.cells) } {
    every cut in result { Moments.of(cut.remaining.cells).product == 0 }
  }

  // It keeps every mirror that it has, unless what's kept spoils one.
  claim if not spoils_a_mirror(section, kept, approach) {
    every cut in result { keeps_every_mirror(cut.remaining, section) }
  }

  // The plan only ends when no placing of the cutter, with its mirror images, can take more.
  claim if is_safe(section, job) {
    is_finished(
      result.last()?.remaining else section,
      mirrors_of(section),
      section,
      kept,
      job,
      approach,
    )
  }

  // If what's kept spoils a mirror, a placing can't take more with just one image either.
  claim if is_safe(section, job) and spoils_a_mirror(section, kept, approach) {
    every mirror in mirrors_of(section) {
      is_finished(result.last()?.remaining else section, [mirror], section, kept, job, approach)
    }
  }

  claim goes_deeper(result)
  claim terminates

  prove section.minus([]) == section
  var hints = Hints()
  if Cut.of(section, [], job, edit hints) is none { return [] }
  free = free_metal(section, kept, approach)
  (bites, last_resorts) = bites_to_try(section, free, approach.cutter)
  cuts = search(section, bites, last_resorts, job, approach.wall, approach.method == :hollow)
  prove every cut in cuts { keeps_plan_rules(cut, section, free, approach.cutter) } by {
    bites_add_up(cut, bites + last_resorts, section, free, job, approach)
  }

  prove every cut in cuts {
    if not spoils_a_mirror(section, kept, approach) { keeps_every_mirror(cut.remaining, section) }
  } by {
    nothing_is_spoiled(section, free, kept, approach)
    stays_even(cut, bites + last_resorts, section)
  }

  proof nothing_can_go(
    cuts.last()?.remaining else section,
    bites + last_resorts,
    section,
    free,
    kept,
    job,
    approach,
  )
  cuts
}

// The mirror image of a kept cell has to stay too, but if there are two mirrors, one is enough. The
// one that lets more go is tried first, and the other is a last resort.
fn bites_to_try(
  section: Section,
  free: Section,
  cutter: Cutter,
) -> (List<List<Cell>>, List<List<Cell>>) {
  proved require not section.is_empty()
  claim every bite in result.0 + result.1 { is_bite(bite, section, free, cutter) }
  claim are_enough(result.0 + result.1, section, free, cutter)
  claim if every mirror in mirrors_of(section) { mirror.fits(free.cells) } {
    every bite in result.0 + result.1 { is_even(bite, section, mirrors_of(section)) }
  }

  mirrors = mirrors_of(section)
  bites = bites_of(section, free, cutter, mirrors)
  if mirrors.size < 2 or mirrors.all(it => it.fits_metal(free)) { return (bites, []) }

  is_first_better = mirrors[0].paired(free).count() >= mirrors[1].paired(free).count()
  (better, worse) = if is_first_better {
    (mirrors[0], mirrors[1])
  } else {
    (mirrors[1], mirrors[0])
  }

  (further, last_resorts) =
    (bites_of(section, free, cutter, [better]), bites_of(section, free, cutter, [worse]))
  spec all_bites = bites + further + last_resorts
  proof still_has_every_placing(bites, all_bites, section, free, cutter, mirrors)
  proof still_has_every_placing(further, all_bites, section, free, cutter, [better])
  proof still_has_every_placing(last_resorts, all_bites, section, free, cutter, [worse])
  (bites + further, last_resorts)
}

// Wherever the cutter is placed, with its images in these mirrors, it takes no more metal, or some
// that isn't free, or else it breaks a rule.
pub spec fn is_finished(
  remaining: Section,
  mirrors: [Mirror],
  section: Section,
  kept: [Cell],
  job: Job,
  approach: Approach,
) -> Bool {
  opaque

  every y in 1 - approach.cutter..grid_size {
    every x in 1 - approach.cutter..grid_size {
      square = Square { left: x, top: y, width: approach.cutter }
      bite = remaining.cells.filter(it => square.reaches(it, mirrors))
      if every cell in bite { is_free(cell, section, kept, approach) } {
        has_to_stay(bite, remaining, section, job, approach.wall)
      }
    }
  }
}

pub spec fn keeps_every_mirror(remaining: Section, section: Section) -> Bool {
  opaque

  every mirror: Mirror {
    if mirror.fits(section.cells) { mirror.fits(remaining.cells) }
  }
}

// Some cell is free, and its image in one of the section's mirrors isn't.
pub spec fn spoils_a_mirror(section: Section, kept: [Cell], approach: Approach) -> Bool {
  any mirror: Mirror {
    mirror.fits(section.cells) and any cell in section.cells {
      is_free(cell, section, kept, approach) and any image in section.cells {
        mirror.swaps(cell, image) and not is_free(image, section, kept, approach)
      }
    }
  }
}

// It's metal that's neither kept nor part of the wall.
pub spec fn is_free(cell: Cell, section: Section, kept: [Cell], approach: Approach) -> Bool {
  section.has(cell)
    and not kept.has(cell)
    and not (approach.method == :hollow and is_in_wall(cell, section, approach.wall))
}

fn free_metal(section: Section, kept: [Cell], approach: Approach) -> Section {
  claim every cell: Cell { result.has(cell) == is_free(cell, section, kept, approach) }

  free = section.minus(kept)
  if approach.method == :hollow { free.minus(outer_wall(section, approach.wall)) } else { free }
}
