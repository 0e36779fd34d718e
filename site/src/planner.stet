// Chooses cells to remove, starting with those that do the least work. The search is greedy, so it
// finds a light section, which may not be the lightest.
import json { Json }
import ./bending { Pattern }
import ./cut { Cut, is_safe }
import ./grid { Cell }
import ./job { Job }
import ./section { Section }
import ./wall { Wall, is_in_wall, outer_wall }

pub table Method | label: Str {
  hollow         | "Hollow it out"
  anywhere       | "Cut anywhere"
}

pub Method is Json

// `wall` is how many cells deep the outside is left untouched, when hollowing.
pub data Approach { method: Method = :hollow, wall: Wall = 2 }
pub Approach is Json

// Returns a series of cuts, each of which goes a little further than the one before.
pub fn plan(section: Section, kept: [Cell], job: Job, approach: Approach) -> List<Cut> {
  claim every cut in result {
    cut.job == job and cut.remaining == section.minus(cut.removed)
  }

  claim every cut in result { cut.is_from(section, kept) }
  claim if not is_safe(section, job) { result.is_empty() }
  claim if approach.method == :hollow {
    every cut in result {
      every cell in cut.removed { not is_in_wall(cell, section, approach.wall) }
    }
  }

  if Cut.of(section, [], job) is none { return [] }
  var removable = section.minus(kept)
  if approach.method == :hollow {
    removable = removable.minus(outer_wall(section, approach.wall))
  }

  // A cell that holds others on may come free once they've gone, so go round until none does.
  var cuts = List<Cut>(), removed = List<Cell>()
  loop {
    count_before = cuts.size
    pattern = Pattern.of(section.minus(removed))
    candidates = removable.minus(removed).cells
    ranks = Set.of(candidates.map(cell => rank(cell, pattern, approach.method))).keys()
    for next_rank in ranks.sorted() {
      invariant every cell in removed { removable.has(cell) }
      invariant every cut in cuts {
        every cell in cut.removed { removable.has(cell) }
      }

      twins = candidates.filter(cell => rank(cell, pattern, approach.method) == next_rank)
      deeper = Cut.of(section, copy removed + twins, job) else continue
      cuts.push(deeper)
      removed.extend(twins)
    }

    if cuts.size == count_before { return cuts }
  }
}

// The laziest cells come first. Among those, hollowing works outward from the middle, and cutting
// works inward to leave a web. Mirror twins have the same rank and go together, since taking just
// one of them would make a symmetric arm drift.
fn rank(cell: Cell, pattern: Pattern, method: Method) -> (Int, Int) {
  off_center = (pattern.inertia.count * cell.column - pattern.column_sum).abs()
  (pattern.lever(cell).abs(), if method == :hollow { off_center } else { -off_center })
}
