// The cutter is taken as a square. A bite is the metal that one placing of it takes, along with the
// placing's mirror images.
import ./grid { Cell, Mask, grid_size }
import ./mirror { Mirror }
import ./section { Section }

part proofs/cutter

pub const widest_cutter = 6

pub type Cutter = Int where 1 <= it <= widest_cutter

// A placing of the cutter, which may be partly off the grid.
pub spec data Square { left: Int, top: Int, width: Int }

pub spec fn Square.covers(self, cell: Cell) -> Bool {
  @left <= cell.column < @left + @width and @top <= cell.row < @top + @width
}

// Each removed cell lies in a square, as wide as the cutter, that holds no metal after the cut.
pub spec fn fits_cutter(removed: [Cell], remaining: Section, cutter: Cutter) -> Bool {
  every cell in removed { has_room(cell, remaining, cutter) }
}

spec fn has_room(cell: Cell, remaining: Section, cutter: Cutter) -> Bool {
  opaque

  any square: Square {
    square.width == cutter
      and square.covers(cell)
      and every other in remaining.cells { not square.covers(other) }
  }
}

spec fn Square.image(self, mirror: Mirror) -> Square {
  if mirror.is_upright {
    Square { ..self, left: mirror.total - (@left + @width - 1) }
  } else {
    Square { ..self, top: mirror.total - (@top + @width - 1) }
  }
}

// The cell is under the square, or under its image in one of the mirrors or in both.
pub spec fn Square.reaches(self, cell: Cell, mirrors: [Mirror]) -> Bool {
  opaque

  @covers(cell) or any first in mirrors {
    @image(first).covers(cell) or any second in mirrors {
      first.is_upright != second.is_upright and @image(first).image(second).covers(cell)
    }
  }
}

pub spec fn Square.takes(self, bite: [Cell], section: Section, mirrors: [Mirror]) -> Bool {
  every cell: Cell {
    bite.has(cell) == (section.has(cell) and @reaches(cell, mirrors))
  }
}

pub spec fn is_bite(bite: [Cell], section: Section, free: Section, cutter: Cutter) -> Bool {
  bite.all_distinct(it => it)
    and (every cell in bite { free.has(cell) })
    and is_whole(bite, section, cutter)
}

// Each of its cells is in a square whose metal is all in the bite.
pub spec fn is_whole(bite: [Cell], section: Section, cutter: Cutter) -> Bool {
  opaque

  every cell in bite {
    any square: Square {
      square.width == cutter and square.covers(cell) and every other in section.cells {
        if square.covers(other) { bite.has(other) }
      }
    }
  }
}

// With each cell, the bite has any metal that's its image in an upright or a level mirror.
pub spec fn is_even(bite: [Cell], section: Section, mirrors: [Mirror]) -> Bool {
  opaque

  if mirrors.all_distinct(it => it.is_upright) {
    every mirror in mirrors {
      every cell in bite {
        every image in section.cells {
          if mirror.swaps(cell, image) { bite.has(image) }
        }
      }
    }
  }
}

// If all the metal that the square reaches is free to go, and there is some, it's one of the bites.
pub spec fn Square.is_among(
  self,
  bites: [List<Cell>],
  section: Section,
  free: Section,
  mirrors: [Mirror],
) -> Bool {
  opaque

  if (any cell in section.cells { @reaches(cell, mirrors) })
      and (every cell in section.cells {
        if @reaches(cell, mirrors) { free.has(cell) }
      }) {
    any bite in bites { @takes(bite, section, mirrors) }
  }
}

pub spec fn has_every_placing(
  bites: [List<Cell>],
  section: Section,
  free: Section,
  cutter: Cutter,
  mirrors: [Mirror],
) -> Bool {
  every top in 1 - cutter..grid_size {
    every left in 1 - cutter..grid_size {
      Square { left, top, width: cutter }.is_among(bites, section, free, mirrors)
    }
  }
}

// Every bite that takes some metal, and only metal that's free to go.
pub fn bites_of(
  section: Section,
  free: Section,
  cutter: Cutter,
  mirrors: [Mirror],
) -> List<List<Cell>> {
  claim every bite in result { is_bite(bite, section, free, cutter) }
  claim has_every_placing(result, section, free, cutter, mirrors)
  claim every bite in result { is_even(bite, section, mirrors) }

  may_go = Mask.of(free.cells)
  var bites = Set<List<Cell>>()
  for top in 1 - cutter..grid_size {
    invariant every bite in bites.keys() {
      is_bite(bite, section, free, cutter) and is_even(bite, section, mirrors)
    }

    invariant every y in 1 - cutter..top {
      every x in 1 - cutter..grid_size {
        Square { left: x, top: y, width: cutter }.is_among(bites.keys(), section, free, mirrors)
      }
    }

    rows = section.cells.filter(cell => is_swept(cell.row, top, cutter, mirrors, false))
    for left in 1 - cutter..grid_size {
      invariant every bite in bites.keys() {
        is_bite(bite, section, free, cutter) and is_even(bite, section, mirrors)
      }

      invariant every y in 1 - cutter..top + 1 {
        every x in 1 - cutter..grid_size {
          if y < top or x < left {
            Square { left: x, top: y, width: cutter }.is_among(bites.keys(), section, free, mirrors)
          }
        }
      }

      bite = rows.filter(cell => is_swept(cell.column, left, cutter, mirrors, true))
      spec square = Square { left, top, width: cutter }
      proof sweeps_what_it_reaches(left, top, cutter, mirrors)
      prove square.takes(bite, section, mirrors)
      proof takes_whole_squares(square, bite, section, cutter, mirrors)
      proof takes_images(square, bite, section, mirrors)
      if not bite.is_empty() and bite.all(cell => may_go.has(cell)) { _ = bites.add(bite) }
    }
  }

  bites.keys()
}

// Whether a column or a row is under a cutter that begins at `start`, or under its mirror image.
fn is_swept(line: Int, start: Int, cutter: Cutter, mirrors: [Mirror], is_column: Bool) -> Bool {
  start <= line < start + cutter
    or mirrors.any(it => it.is_upright == is_column and start <= it.total - line < start + cutter)
}
