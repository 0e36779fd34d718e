// The square grid that a section is painted on. Columns count to the right, and rows downward.
import json { Json }

pub const grid_size = 32

pub type Line = Int where 0 <= it < grid_size
pub data Cell { column: Line, row: Line }
pub Cell is Json

pub const all_cells: List<Cell> = List.filled_by(grid_size * grid_size, index => Cell {
  column: index % grid_size,
  row: index / grid_size,
})

// Returns none for a place that's off the grid.
pub fn Cell.at(column: Int, row: Int) -> Cell? {
  Cell { column: try Line.of(column), row: try Line.of(row) }
}

// The cell's place in reading order.
pub fn Cell.index(self) -> Int { @row * grid_size + @column }

pub fn Cell.shifted(self, right: Int, down: Int) -> Cell? { Cell.at(@column + right, @row + down) }

// Some of the grid's cells, kept so that it's quick to ask about any one.
pub type Mask { marks: List<Bool> } where marks.size == grid_size * grid_size

pub fn Mask.of(cells: [Cell]) -> Mask {
  claim every cell: Cell { result.has(cell) == cells.has(cell) }

  var mask = Mask { marks: List.filled(grid_size * grid_size, false) }
  for cell in cells { mask.add(cell) }
  mask
}

pub fn Mask.has(self, cell: Cell) -> Bool { @marks[cell.index()] }

pub fn Mask.add(edit self, cell: Cell) {
  claim every other: Cell { @has(other) == (other == cell or (old self).has(other)) }

  @marks[cell.index()] = true
}

pub fn Mask.minus(self, cells: [Cell]) -> Mask {
  claim every cell: Cell { result.has(cell) == (@has(cell) and not cells.has(cell)) }

  var marks = copy @marks
  for cell in cells { marks[cell.index()] = false }
  Mask { marks }
}
