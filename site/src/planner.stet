// Chooses cells to remove, starting with those that do the least work. The search is greedy, so it
// finds a light section, which may not be the lightest.
import json { Json }
import ./cut { Cut, is_safe }
import ./cutter { Cutter, bites_of }
import ./flow { Hints }
import ./grid { Cell }
import ./job { Job }
import ./mirror { Mirror, mirrors_of }
import ./moments { Moments }
import ./search { search }
import ./section { Section }
import ./wall { Wall, is_in_wall, outer_wall }

pub table Method | label: Str {
  hollow         | "Hollow it out"
  anywhere       | "Cut anywhere"
}

pub Method is Json

// `wall` is the thinnest metal that a cut may make, and how deep the outside is left untouched when
// hollowing. It's in cells, and so is the cutter's width.
pub data Approach { method: Method = :hollow, wall: Wall = 2, cutter: Cutter = 2 }
pub Approach is Json

// Returns a series of cuts, each of which goes a little further than the one before.
pub fn plan(section: Section, kept: [Cell], job: Job, approach: Approach) -> List<Cut> {
  claim every cut in result {
    cut.job == job and cut.remaining == section.minus(cut.removed)
  }

  claim every cut in result { cut.is_from(section, kept) }
  claim if not is_safe(section, job) { result.is_empty() }
  claim if approach.method == :hollow {
    every cut in result {
      every cell in cut.removed { not is_in_wall(cell, section, approach.wall) }
    }
  }

  // A symmetric arm doesn't start to drift, whichever cells are kept.
  claim if any mirror: Mirror { mirror.fits(section.cells) } {
    every cut in result { Moments.of(cut.remaining.cells).product == 0 }
  }

  var hints = Hints()
  if Cut.of(section, [], job, edit hints) is none { return [] }
  free = free_metal(section, kept, approach)
  mirrors = mirrors_of(section)
  var bites = bites_of(section, free, approach.cutter, mirrors), last_resorts = List<List<Cell>>()

  // The mirror image of a kept cell has to stay too, but if there are two mirrors, one is enough.
  // This goes by the one that lets more go, for as long as it can.
  if mirrors.sorted_by(it => -it.paired(free).count()) is [better, worse]
      and not mirrors.all(it => it.fits_metal(free)) {
    bites.extend(bites_of(section, free, approach.cutter, [better]))
    last_resorts = bites_of(section, free, approach.cutter, [worse])
  }

  search(section, bites, last_resorts, job, approach.wall, approach.method == :hollow)
}

// It's metal that's neither kept nor part of the wall.
pub spec fn is_free(cell: Cell, section: Section, kept: [Cell], approach: Approach) -> Bool {
  section.has(cell)
    and not kept.has(cell)
    and not (approach.method == :hollow and is_in_wall(cell, section, approach.wall))
}

fn free_metal(section: Section, kept: [Cell], approach: Approach) -> Section {
  claim every cell: Cell { result.has(cell) == is_free(cell, section, kept, approach) }

  free = section.minus(kept)
  if approach.method == :hollow { free.minus(outer_wall(section, approach.wall)) } else { free }
}
