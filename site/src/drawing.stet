// What's on the board. Each change gives a new Drawing, which makes Undo simple.
import ./cut { Cut, is_safe }
import ./grid { Cell, grid_size }
import ./inertia { Balance, Inertia, moving_keeps_balance, moving_keeps_stiffness }
import ./job { Job }
import ./seam { has_same_shear, moving_keeps_shear }
import ./section { Section, is_shift }

// `kept` is the metal that no suggestion may remove, such as a face that's bolted to something.
// `uncut` is the metal as it was before the first suggestion was accepted.
pub type Drawing {
  pub readonly metal: Section,
  pub readonly kept: Section,
  pub readonly uncut: Section?,
}
  // Only metal is kept.
  claim every cell in @kept.cells { @metal.has(cell) }

  // The original goes with the last of the metal, so a new shape is never compared with it.
  claim if @metal.is_empty() { @uncut is none }

pub fn Drawing.of(metal: Section, uncut: Section? = none) -> Drawing {
  claim result.metal == metal and result.kept.is_empty()
  claim if not metal.is_empty() { result.uncut == uncut }

  Drawing { metal, kept: Section.of([]), uncut: if metal.is_empty() { none } else { uncut } }
}

// The section that a lighter one is compared with.
pub fn Drawing.original(self) -> Section { @uncut else @metal }

// Makes the metal as it is now the one to compare with.
pub fn Drawing.without_original(self) -> Drawing { Drawing { ..self, uncut: none } }

pub fn Drawing.after(self, cut: Cut) -> Drawing {
  proved require cut.is_from(@metal, @kept.cells)
  claim result.is_cut_from(self, cut.removed, cut.job)

  Drawing { ..self, metal: cut.remaining, uncut: @original() }
}

// Just the metal that wasn't hatched is left, and it's safe. What's kept, and the original, are as
// they were.
pub spec fn Drawing.is_cut_from(self, before: Drawing, hatched: [Cell], job: Job) -> Bool {
  (every cell: Cell {
    @metal.has(cell) == (before.metal.has(cell) and not hatched.has(cell))
  })
    and is_safe(@metal, job)
    and @kept == before.kept
    and @original() == before.original()
}

pub type Ink = metal | erase | keep

// Painting metal over a kept cell releases it.
pub fn Drawing.painted(self, cells: [Cell], ink: Ink) -> Drawing {
  claim every cell: Cell {
    result.metal.has(cell)
      == if cells.has(cell) and ink != :keep { ink == :metal } else { @metal.has(cell) }
  }

  claim every cell: Cell {
    result.kept.has(cell)
      == if cells.has(cell) { ink == :keep and @metal.has(cell) } else { @kept.has(cell) }
  }

  claim if not result.metal.is_empty() { result.uncut == @uncut }

  match ink {
    :metal => Drawing { ..self, metal: @metal.plus(cells), kept: @kept.minus(cells) }
    :erase => Drawing { ..Drawing.of(@metal.minus(cells), uncut: @uncut), kept: @kept.minus(cells) }
    :keep => Drawing { ..self, kept: @kept.plus(cells.filter(cell => @metal.has(cell))) }
  }
}

// Moves the shape as far as it can go without leaving the grid.
pub fn Drawing.moved(self, right: Int, down: Int) -> Drawing {
  claim Inertia.of(result.metal) == Inertia.of(@metal)
  claim has_same_shear(@metal, result.metal)
  claim identical(Balance.of(result.metal), Balance.of(@metal))
  claim never panics

  // The metal and the kept cells go together.
  claim if @metal.bounds() is some(bounds) {
    across = reach(bounds.left, bounds.right, right)
    along = reach(bounds.top, bounds.bottom, down)
    is_shift(@metal.cells, result.metal.cells, across, along)
      and is_shift(@kept.cells, result.kept.cells, across, along)
  } else {
    result == self
  }

  claim result.uncut == @uncut

  bounds = @metal.bounds() else return self
  across = right.clamp(-bounds.left, grid_size - 1 - bounds.right)
  along = down.clamp(-bounds.top, grid_size - 1 - bounds.bottom)
  proof moving_keeps_stiffness(@metal, across, along)
  metal = @metal.moved(across, along) else panic("the move was limited to the grid")
  proof moving_keeps_shear(@metal, metal, across, along)
  proof moving_keeps_balance(@metal, metal, across, along)
  Drawing { ..self, metal, kept: @kept.moved(across, along) else panic("only metal is kept") }
}

// How far metal that spans the lines `first` to `last` goes: all the way, or else up to the edge.
pub spec fn reach(first: Int, last: Int, wanted: Int) -> Int {
  if first + wanted < 0 { return -first }
  if last + wanted >= grid_size { grid_size - 1 - last } else { wanted }
}

pub type Flip = quarter_turn | mirror

pub fn Drawing.flipped(self, flip: Flip) -> Drawing {
  claim flip.takes(@metal, result.metal) and flip.takes(@kept, result.kept)
  claim flip.takes(@original(), result.original())

  Drawing {
    metal: flip.applied(@metal),
    kept: flip.applied(@kept),
    uncut: @uncut.map(section => flip.applied(section)),
  }
}

// Each cell of `after` is the one that `before` had in the place that it came from.
pub spec fn Flip.takes(self, before: Section, after: Section) -> Bool {
  every cell: Cell {
    after.has(cell) == before.has(match self {
      :quarter_turn => Cell { column: cell.row, row: grid_size - 1 - cell.column }
      :mirror => Cell { column: grid_size - 1 - cell.column, row: cell.row }
    })
  }
}

// The whole grid is flipped, so nothing can fall off it. A turn is clockwise.
fn Flip.applied(self, section: Section) -> Section {
  claim @takes(section, result)

  Section.of(section.cells.map(cell => match self {
    :quarter_turn => Cell { column: grid_size - 1 - cell.row, row: cell.column }
    :mirror => Cell { column: grid_size - 1 - cell.column, row: cell.row }
  }))
}
