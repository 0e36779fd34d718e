// Chooses cells to remove, starting with those that do the least work. The search is greedy, so it
// finds a light section, which may not be the lightest.
import json { Json }
import ./bending { Pattern }
import ./cut { Cut, is_safe, spares }
import ./grid { Cell, Mask, all_cells, grid_size }
import ./job { Job }
import ./pieces { piece_at }
import ./section { Section }

pub table Method | label: Str {
  hollow         | "Hollow it out"
  anywhere       | "Cut anywhere"
}

pub Method is Json

pub const thickest_wall = 4

pub type Wall = Int where 1 <= it <= thickest_wall

// `wall` is how many cells deep the outside is left untouched, when hollowing.
pub data Approach { method: Method = :hollow, wall: Wall = 2 }
pub Approach is Json

// Returns a series of cuts, each of which goes a little further than the one before.
pub fn plan(section: Section, kept: [Cell], job: Job, approach: Approach) -> List<Cut> {
  claim every cut in result {
    cut.job == job and cut.remaining == section.minus(cut.removed)
  }

  claim every cut in result { cut.is_from(section, kept) }
  claim if not is_safe(section.minus([]), job) { result.is_empty() }

  if Cut.of(section, [], job) is none { return [] }
  var removable = section.minus(kept)
  if approach.method == :hollow {
    removable = removable.minus(outer_wall(section, approach.wall))
  }

  // A cell that holds others on may come free once they've gone, so go round until none does.
  var cuts = List<Cut>(), removed = List<Cell>()
  loop {
    count_before = cuts.size
    pattern = Pattern.of(section.minus(removed))
    candidates = removable.minus(removed).cells
    ranks = Set.of(candidates.map(cell => rank(cell, pattern, approach.method))).keys()
    for next_rank in ranks.sorted() {
      invariant spares(removed, section, kept)
      invariant every cut in cuts { spares(cut.removed, section, kept) }

      twins = candidates.filter(cell => rank(cell, pattern, approach.method) == next_rank)
      deeper = Cut.of(section, copy removed + twins, job) else continue
      cuts.push(deeper)
      removed.extend(twins)
    }

    if cuts.size == count_before { return cuts }
  }
}

// The laziest cells come first. Among those, hollowing works outward from the middle, and cutting
// works inward to leave a web. Mirror twins have the same rank and go together, since taking just
// one of them would make a symmetric arm drift.
fn rank(cell: Cell, pattern: Pattern, method: Method) -> (Int, Int) {
  off_center = (pattern.inertia.count * cell.column - pattern.column_sum).abs()
  (pattern.lever(cell).abs(), if method == :hollow { off_center } else { -off_center })
}

// The metal that's within `depth` cells of the open air, which doesn't include enclosed holes.
fn outer_wall(section: Section, depth: Wall) -> List<Cell> {
  air = open_air(section)
  section.cells.filter(cell => is_near(cell, air, depth))
}

fn is_near(cell: Cell, air: Mask, depth: Wall) -> Bool {
  for down in -depth..=depth {
    for right in -depth..=depth {
      nearby = cell.shifted(right, down) else return true
      if air.has(nearby) { return true }
    }
  }

  false
}

fn open_air(section: Section) -> Mask {
  empty = Section.of(all_cells).minus(section.cells)
  edges = [0, grid_size - 1]
  var air = Mask.of([])
  for cell in empty.cells {
    if air.has(cell) or not (edges.has(cell.column) or edges.has(cell.row)) { continue }
    region = piece_at(empty, cell)
    for other in empty.cells {
      if region.has(other) { air.add(other) }
    }
  }

  air
}
