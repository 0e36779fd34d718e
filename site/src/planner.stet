// Chooses cells to remove, starting with those that do the least work. The search is greedy, so it
// finds a light section, which may not be the lightest.
import json { Json }
import ./cut { Cut, is_safe }
import ./flow { Hints }
import ./grid { Cell }
import ./job { Job }
import ./mirror { Mirror, mirrors_of }
import ./moments { Moments }
import ./search { goes_deeper, is_finished, search, stays_straight }
import ./section { Section }
import ./wall { Wall, is_in_wall, outer_wall }

pub table Method | label: Str {
  hollow         | "Hollow it out"
  anywhere       | "Cut anywhere"
}

pub Method is Json

// `wall` is how many cells deep the outside is left untouched, when hollowing.
pub data Approach { method: Method = :hollow, wall: Wall = 2 }
pub Approach is Json

// Returns a series of cuts, each of which goes a little further than the one before.
pub fn plan(section: Section, kept: [Cell], job: Job, approach: Approach) -> List<Cut> {
  claim every cut in result {
    cut.job == job and cut.remaining == section.minus(cut.removed)
  }

  claim every cut in result { cut.is_from(section, kept) }
  claim if not is_safe(section, job) { result.is_empty() }
  claim if approach.method == :hollow {
    every cut in result {
      every cell in cut.removed { not is_in_wall(cell, section, approach.wall) }
    }
  }

  // A symmetric arm doesn't start to drift, whichever cells are kept.
  claim if any mirror: Mirror { mirror.fits(section.cells) } {
    every cut in result { Moments.of(cut.remaining.cells).product == 0 }
  }

  // The plan only ends when no group of twins can go, so it's never empty if one can.
  claim if is_safe(section, job) {
    is_finished(
      result.last()?.remaining else section,
      removable_metal(section, kept, approach),
      job,
    )
  }

  claim goes_deeper(result)
  claim terminates

  prove section.minus([]) == section
  var hints = Hints()
  if Cut.of(section, [], job, edit hints) is none { return [] }
  removable = removable_metal(section, kept, approach)
  cuts = search(section, removable, job, approach.method == :hollow)
  prove every cut in cuts {
    if any mirror: Mirror { mirror.fits(section.cells) } {
      Moments.of(cut.remaining.cells).product == 0
    }
  } by {
    stays_straight(cut, removable, section)
  }

  cuts
}

// It's metal that's neither kept nor part of the wall.
pub spec fn is_free(cell: Cell, section: Section, kept: [Cell], approach: Approach) -> Bool {
  section.has(cell)
    and not kept.has(cell)
    and not (approach.method == :hollow and is_in_wall(cell, section, approach.wall))
}

// In a symmetric section, the mirror image of a kept cell has to stay too. If there are two
// mirrors, one is enough, so this goes by the one that lets more go.
fn removable_metal(section: Section, kept: [Cell], approach: Approach) -> Section {
  require not section.is_empty()
  claim every cell in result.cells { is_free(cell, section, kept, approach) }
  claim if any mirror: Mirror { mirror.fits(section.cells) } {
    any mirror: Mirror { mirror.fits(section.cells) and mirror.fits(result.cells) }
  }

  // Only the image of a cell that isn't free is held back.
  claim every cell in section.cells {
    if is_free(cell, section, kept, approach) and not result.has(cell) {
      any mirror: Mirror {
        mirror.fits(section.cells) and any image in section.cells {
          mirror.swaps(cell, image) and not is_free(image, section, kept, approach)
        }
      }
    }
  }

  var free = section.minus(kept)
  if approach.method == :hollow { free = free.minus(outer_wall(section, approach.wall)) }
  mirror = mirrors_of(section).max_by(it => it.paired(free).count()) else return free
  mirror.paired(free)
}
