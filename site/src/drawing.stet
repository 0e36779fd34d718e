// What's on the board. Each change gives a new Drawing, which makes Undo simple.
import ./cut { Cut }
import ./grid { Cell, grid_size }
import ./inertia { Inertia, moving_keeps_stiffness }
import ./section { Section }

// `kept` is the metal that no suggestion may remove, such as a face that's bolted to something.
// `uncut` is the metal as it was before the first suggestion was accepted.
pub data Drawing { metal: Section, kept: Section = Section.of([]), uncut: Section? = none }

// The section that a lighter one is compared with.
pub fn Drawing.original(self) -> Section { @uncut else @metal }

pub fn Drawing.after(self, cut: Cut) -> Drawing {
  Drawing { ..self, metal: cut.remaining, uncut: @original() }
}

pub type Ink = metal | erase | keep

// Painting metal over a kept cell releases it.
pub fn Drawing.painted(self, cells: [Cell], ink: Ink) -> Drawing {
  claim every cell: Cell {
    result.metal.has(cell)
      == if cells.has(cell) and ink != :keep { ink == :metal } else { @metal.has(cell) }
  }

  match ink {
    :metal => Drawing { ..self, metal: @metal.plus(cells), kept: @kept.minus(cells) }
    :erase => Drawing { ..self, metal: @metal.minus(cells), kept: @kept.minus(cells) }
    :keep => Drawing { ..self, kept: @kept.plus(cells.filter(cell => @metal.has(cell))) }
  }
}

// Moves the shape as far as it can go without leaving the grid.
pub fn Drawing.moved(self, right: Int, down: Int) -> Drawing {
  claim Inertia.of(result.metal) == Inertia.of(@metal)

  bounds = @metal.bounds() else return self
  across = right.clamp(-bounds.left, grid_size - 1 - bounds.right)
  along = down.clamp(-bounds.top, grid_size - 1 - bounds.bottom)
  proof moving_keeps_stiffness(@metal, across, along)
  Drawing {
    ..self,
    metal: @metal.moved(across, along) else panic("the move was limited to the grid"),
    kept: @kept.moved(across, along) else panic("only metal is kept"),
  }
}

pub type Flip = quarter_turn | mirror

pub fn Drawing.flipped(self, flip: Flip) -> Drawing {
  Drawing {
    metal: flip.applied(@metal),
    kept: flip.applied(@kept),
    uncut: @uncut.map(section => flip.applied(section)),
  }
}

// The whole grid is flipped, so nothing can fall off it. A turn is clockwise.
fn Flip.applied(self, section: Section) -> Section {
  Section.of(section.cells.map(cell => match self {
    :quarter_turn => Cell { column: grid_size - 1 - cell.row, row: cell.column }
    :mirror => Cell { column: grid_size - 1 - cell.column, row: cell.row }
  }))
}
