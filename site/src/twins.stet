// Twins are cells that are as far as each other from the line of no stress, and as far to the side
// of the balance point. They're cut together, since taking just one would make a symmetric arm
// drift.
import ./bending { Pattern }
import ./grid { Cell }
import ./mirror { Mirror, symmetry_stops_drift }
import ./moments { x_of }
import ./section { Section }
import ./statics { lever_at }

pub spec fn are_twins(a: Cell, b: Cell, cells: [Cell]) -> Bool {
  opaque

  lever_at(cells, a, 0, 0).abs() == lever_at(cells, b, 0, 0).abs()
    and x_of(a, cells).abs() == x_of(b, cells).abs()
}

// `group` is all the candidates that are twins of `cell`.
pub spec fn is_group_of(cell: Cell, group: [Cell], candidates: Section, section: Section) -> Bool {
  every other: Cell {
    group.has(other) == (candidates.has(other) and are_twins(cell, other, section.cells))
  }
}

// Sorts the candidates into groups of twins. The laziest come first, and among those, the ones
// nearest the middle if `is_outward`, or else the farthest.
pub fn twin_groups(candidates: Section, section: Section, is_outward: Bool) -> List<List<Cell>> {
  claim every group in result {
    group.size > 0
      and group.all_distinct(it => it)
      and is_group_of(group[0], group, candidates, section)
  }

  claim every cell in candidates.cells {
    any group in result { is_group_of(cell, group, candidates, section) }
  }

  claim every j in 0..result.size {
    every i in 0..j {
      every cell in result[i] { not result[j].has(cell) }
    }
  }

  pattern = Pattern.of(section)
  prove every a: Cell {
    every b: Cell {
      (rank(a, pattern, is_outward) == rank(b, pattern, is_outward))
        == are_twins(a, b, section.cells)
    }
  }

  ranks = Set.of(candidates.cells.map(cell => rank(cell, pattern, is_outward))).keys().sorted()
  prove every cell in candidates.cells { ranks.has(rank(cell, pattern, is_outward)) }
  prove every it in ranks {
    any cell in candidates.cells { rank(cell, pattern, is_outward) == it }
  }

  prove ranks.all_distinct(it => it)
  var groups = List<List<Cell>>()
  for at, next in ranks {
    invariant groups.size == at
    invariant every group in groups { group.all_distinct(it => it) }
    invariant every i in 0..at {
      every cell: Cell {
        groups[i].has(cell)
          == (candidates.has(cell) and rank(cell, pattern, is_outward) == ranks[i])
      }
    }

    groups.push(candidates.cells.filter(cell => rank(cell, pattern, is_outward) == next))
  }

  groups
}

fn rank(cell: Cell, pattern: Pattern, is_outward: Bool) -> (Int, Int) {
  off_center = (pattern.inertia.count * cell.column - pattern.column_sum).abs()
  (pattern.lever(cell).abs(), if is_outward { off_center } else { -off_center })
}

pub proof fn images_are_twins(section: Section, mirror: Mirror) {
  require mirror.fits(section.cells)
  claim every cell: Cell {
    every a: Cell {
      every b: Cell {
        if mirror.swaps(a, b) {
          are_twins(cell, a, section.cells) == are_twins(cell, b, section.cells)
        }
      }
    }
  }

  symmetry_stops_drift(section, mirror)
}
