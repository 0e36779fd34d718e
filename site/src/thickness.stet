// A cut mustn't leave a web, fin, neck or bridge that's thinner than the wall. Thin metal that was
// painted may stay, so the rule only looks outward from the cells that are removed.
import ./grid { Cell, Mask, grid_size }
import ./section { Section }
import ./wall { Wall }

part proofs/thickness

// Like a Cell, but it may be off the grid, where all is empty.
pub spec data Place { column: Int, row: Int }

pub spec fn Place.of(cell: Cell) -> Place { Place { column: cell.column, row: cell.row } }

pub spec fn Place.is_empty_in(self, remaining: Section) -> Bool {
  not (0 <= @column < grid_size
    and 0 <= @row < grid_size
    and remaining.has(Cell { column: @column, row: @row }))
}

// Empty places join each removed cell to every empty place that's within the wall of it, straight
// or diagonally.
pub spec fn keeps_wall(removed: [Cell], remaining: Section, wall: Wall) -> Bool {
  every cell in removed { is_joined_all_round(Place.of(cell), remaining, wall) }
}

pub spec fn is_joined_all_round(place: Place, remaining: Section, wall: Wall) -> Bool {
  opaque

  every other: Place {
    if other.is_empty_in(remaining) and is_near(place, other, wall) {
      are_joined(place, other, remaining)
    }
  }
}

spec fn is_near(a: Place, b: Place, wall: Wall) -> Bool {
  (a.column - b.column).abs() <= wall and (a.row - b.row).abs() <= wall
}

// Any part of the empty space between them that has one has the other, unless it has an opening.
spec fn are_joined(a: Place, b: Place, remaining: Section) -> Bool {
  opaque

  every part: List<Place> {
    if is_sealed(part, a, b, remaining) { part.has(a) == part.has(b) }
  }
}

// No step from edge to edge leads into the part or out of it, through the empty places in the
// rectangle that `a` and `b` span.
spec fn is_sealed(part: [Place], a: Place, b: Place, remaining: Section) -> Bool {
  every from: Place {
    every to: Place {
      if is_open(from, a, b, remaining)
          and is_open(to, a, b, remaining)
          and (from.column - to.column).abs() + (from.row - to.row).abs() == 1 {
        part.has(from) == part.has(to)
      }
    }
  }
}

spec fn is_open(place: Place, a: Place, b: Place, remaining: Section) -> Bool {
  place.is_empty_in(remaining)
    and min(a.column, b.column) <= place.column <= max(a.column, b.column)
    and min(a.row, b.row) <= place.row <= max(a.row, b.row)
}

// What the rule is for. Metal that a cut lays bare goes on for the wall's thickness behind that
// face, and a cut never leaves two cells that meet only at a corner.
pub proof fn nothing_is_thin(cell: Cell, remaining: Section, wall: Wall, right: Int, down: Int) {
  require not remaining.has(cell) and keeps_wall([cell], remaining, wall)
  require right.abs() <= 1 and down.abs() <= 1
  claim if (right == 0 or down == 0) and not offset(cell, right, down).is_empty_in(remaining) {
    every depth in 1..=wall {
      not offset(cell, depth * right, depth * down).is_empty_in(remaining)
    }
  }

  claim if not offset(cell, right, 0).is_empty_in(remaining)
      and not offset(cell, 0, down).is_empty_in(remaining) {
    not offset(cell, right, down).is_empty_in(remaining)
  }

  spec metal = Mask.of(remaining.cells)
  steps_decide(cell, metal, remaining, wall)
  prove every depth in 1..=wall { not is_shut_off(cell, depth * right, depth * down, metal) }
}

pub spec fn offset(cell: Cell, right: Int, down: Int) -> Place {
  Place { column: cell.column + right, row: cell.row + down }
}

// Cutting further only has to be checked from the cells that it adds.
pub proof fn wall_lasts(
  earlier: [Cell],
  before: Section,
  bite: [Cell],
  after: Section,
  wall: Wall,
) {
  require every cell: Cell { after.has(cell) == (before.has(cell) and not bite.has(cell)) }
  require every cell in earlier { not before.has(cell) }
  require keeps_wall(earlier, before, wall) and keeps_wall(bite, after, wall)
  claim keeps_wall(earlier + bite, after, wall)

  prove every cell in earlier { is_joined_all_round(Place.of(cell), after, wall) } by {
    stays_joined_all_round(Place.of(cell), before, bite, after, wall)
  }
}

// Whether these cells, which aren't in `metal`, are clear of thin metal. It's enough that each
// empty place nearby has an empty neighbor that's a step closer, since those steps make a path.
pub fn leaves_wall(removed: [Cell], metal: Mask, wall: Wall) -> Bool {
  proved require every cell in removed { not metal.has(cell) }
  claim every remaining: Section {
    if every cell: Cell { remaining.has(cell) == metal.has(cell) } {
      result == keeps_wall(removed, remaining, wall)
    }
  } by {
    prove every cell in removed {
      none_shut_off(cell, metal, wall) == is_joined_all_round(Place.of(cell), remaining, wall)
    } by {
      steps_decide(cell, metal, remaining, wall)
    }
  }

  removed.all(cell => is_clear(cell, metal, wall))
}

fn is_clear(cell: Cell, metal: Mask, wall: Wall) -> Bool {
  claim result == none_shut_off(cell, metal, wall)

  for down in -wall..wall + 1 {
    for right in -wall..wall + 1 {
      if is_shut_off(cell, right, down, metal) { return false }
    }
  }

  true
}

// The place is empty, and every step from it toward `cell` runs into metal.
fn is_shut_off(cell: Cell, right: Int, down: Int, metal: Mask) -> Bool {
  (right != 0 or down != 0)
    and not is_metal(cell, right, down, metal)
    and (right == 0 or is_metal(cell, closer(right), down, metal))
    and (down == 0 or is_metal(cell, right, closer(down), metal))
}

fn closer(distance: Int) -> Int {
  if distance > 0 { distance - 1 } else { distance + 1 }
}

fn is_metal(cell: Cell, right: Int, down: Int, metal: Mask) -> Bool {
  cell.shifted(right, down) is some(other) and metal.has(other)
}
