// The wall that hollowing leaves. It's measured from the open air, and not from an enclosed hole.
import ./grid { Cell, Mask, grid_size }
import ./pieces { comes_away, piece_at, shares_edge }
import ./section { Section }

pub const thickest_wall = 4

pub type Wall = Int where 1 <= it <= thickest_wall

// The cell is within `depth` cells of the open air, straight or diagonally. All that's off the grid
// is open air.
pub spec fn is_in_wall(cell: Cell, section: Section, depth: Wall) -> Bool {
  opaque

  is_near_edge(cell, depth)
    or any air: Cell { is_near(cell, air, depth) and is_open_air(air, section) }
}

spec fn is_near_edge(cell: Cell, depth: Int) -> Bool {
  min(cell.column, cell.row) < depth or max(cell.column, cell.row) >= grid_size - depth
}

spec fn is_near(a: Cell, b: Cell, depth: Int) -> Bool {
  (a.column - b.column).abs() <= depth and (a.row - b.row).abs() <= depth
}

// Any flood from the edges of the grid gets to the cell.
spec fn is_open_air(cell: Cell, section: Section) -> Bool {
  every flood: Mask {
    if is_flood(flood, section) { flood.has(cell) }
  }
}

// It has each empty cell that's at the edge of the grid, or beside another that it has.
spec fn is_flood(flood: Mask, section: Section) -> Bool {
  (every cell: Cell {
    if is_near_edge(cell, 1) and not section.has(cell) { flood.has(cell) }
  }) and spreads(flood, section)
}

spec fn spreads(flood: Mask, section: Section) -> Bool {
  every a: Cell {
    every b: Cell {
      if flood.has(a) and shares_edge(a, b) and not section.has(a) and not section.has(b) {
        flood.has(b)
      }
    }
  }
}

pub fn outer_wall(section: Section, depth: Wall) -> List<Cell> {
  claim every cell: Cell {
    result.has(cell) == (section.has(cell) and is_in_wall(cell, section, depth))
  }

  air = open_air(section)
  section.cells.filter(cell => reaches_air(cell, air, depth))
}

fn reaches_air(cell: Cell, air: Mask, depth: Wall) -> Bool {
  claim result
    == (is_near_edge(cell, depth)
      or any other: Cell { is_near(cell, other, depth) and air.has(other) })

  for down in -depth..depth + 1 {
    for right in -depth..depth + 1 {
      nearby = cell.shifted(right, down) else return true
      if air.has(nearby) { return true }
    }
  }

  false
}

fn open_air(section: Section) -> Mask {
  claim every cell: Cell { result.has(cell) == is_open_air(cell, section) }

  empty = section.inverse()
  edges = [0, grid_size - 1]
  var air = Mask.of([])
  for at, cell in empty.cells {
    invariant every other: Cell {
      if air.has(other) { is_open_air(other, section) }
    }

    invariant every i in 0..at {
      if is_near_edge(empty.cells[i], 1) { air.has(empty.cells[i]) }
    }

    if air.has(cell) or not (edges.has(cell.column) or edges.has(cell.row)) { continue }
    region = piece_at(empty, cell)
    prove every flood: Mask {
      if is_flood(flood, section) { flood.has(cell) and comes_away(empty, flood) }
    }

    spec before = air
    for done, other in empty.cells {
      invariant every it: Cell {
        air.has(it) == (before.has(it) or (region.has(it) and empty.cells[..done].has(it)))
      }

      if region.has(other) { air.add(other) }
    }
  }

  prove is_flood(air, section)
  air
}
