// A cross section is the cells that have been painted in metal.
import big { Integer }
import ./grid { Cell, Line, Mask, all_cells, grid_size }

pub type Section { pub readonly cells: List<Cell> }
  // No cell is counted twice, however often it's painted.
  claim every later in 0..@cells.size {
    every earlier in 0..later { @cells[earlier] != @cells[later] }
  }

pub fn Section.of(cells: [Cell]) -> Section {
  claim every cell: Cell { result.has(cell) == cells.has(cell) }
  claim if cells.all_distinct(cell => cell) { result.cells == cells }

  var seen = Mask.of([]), distinct = List<Cell>()
  for cell in cells {
    invariant every other: Cell { seen.has(other) == distinct.has(other) }

    if seen.has(cell) { continue }
    seen.add(cell)
    distinct.push(cell)
  }

  Section { cells: distinct }
}

pub proof fn fits_the_grid(section: Section) {
  claim section.cells.size <= grid_size * grid_size

  pigeonhole_in_range(section.cells, cell => cell.index(), 0, grid_size * grid_size)
}

pub fn Section.has(self, cell: Cell) -> Bool { @cells.has(cell) }

pub fn Section.count(self) -> Int { @cells.size }

pub fn Section.is_empty(self) -> Bool { @cells.is_empty() }

// The area is in the square of whatever unit `cell_side` is in.
pub fn Section.area(self, cell_side: i128) -> Integer {
  claim result.value() == @cells.size * (cell_side * cell_side)

  cell_area(cell_side).mul_int(@count())
}

pub fn cell_area(cell_side: i128) -> Integer {
  side = Integer.from_i128(cell_side)
  side.mul(side)
}

pub fn Section.plus(self, added: [Cell]) -> Section {
  claim every cell: Cell { result.has(cell) == (@has(cell) or added.has(cell)) }

  Section.of(@cells + added)
}

pub fn Section.minus(self, removed: [Cell]) -> Section {
  claim every cell: Cell { result.has(cell) == (@has(cell) and not removed.has(cell)) }
  claim result.cells == @cells.filter(cell => not removed.has(cell))

  gone = Mask.of(removed)
  Section { cells: @cells.filter(cell => not gone.has(cell)) }
}

// The rest of the grid.
pub fn Section.inverse(self) -> Section {
  claim every cell: Cell { result.has(cell) == not @has(cell) }

  prove every cell: Cell { all_cells[cell.index()] == cell }
  Section.of(all_cells).minus(@cells)
}

// Returns none if any cell would leave the grid, so that a move never trims the shape.
pub fn Section.moved(self, right: Int, down: Int) -> Section? {
  claim (result is none) == (any cell in @cells { cell.shifted(right, down) is none })
  claim if result is some(moved) { is_shift(@cells, moved.cells, right, down) }

  var cells = List<Cell>()
  for cell in @cells { cells.push(try cell.shifted(right, down)) }
  Section { cells }
}

pub spec fn is_shift(before: [Cell], after: [Cell], right: Int, down: Int) -> Bool {
  after.size == before.size and every i in 0..before.size {
    after[i].column == before[i].column + right and after[i].row == before[i].row + down
  }
}

// The first and last of the columns and rows that have metal in them.
pub data Bounds { left: Line, top: Line, right: Line, bottom: Line }

pub fn Bounds.width(self) -> Int { @right - @left + 1 }

pub fn Bounds.height(self) -> Int { @bottom - @top + 1 }

pub fn Section.bounds(self) -> Bounds? {
  claim (result is none) == @cells.is_empty()
  claim if result is some(bounds) {
    (every cell in @cells {
      bounds.left <= cell.column <= bounds.right and bounds.top <= cell.row <= bounds.bottom
    })
      and (any cell in @cells { cell.column == bounds.left })
      and (any cell in @cells { cell.column == bounds.right })
      and (any cell in @cells { cell.row == bounds.top })
      and (any cell in @cells { cell.row == bounds.bottom })
  }

  columns = @cells.map(cell => cell.column)
  rows = @cells.map(cell => cell.row)
  Bounds {
    left: try columns.min(),
    top: try rows.min(),
    right: try columns.max(),
    bottom: try rows.max(),
  }
}
