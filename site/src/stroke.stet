// One press, drag and release on the board.
import ./drawing { Drawing, Ink }
import ./grid { Cell, all_cells }
import ./section { Section }

pub type Tool = brush | box | oval | move

// Like a Cell, but it may be off the grid, as a drag can be.
pub data Spot { column: Int, row: Int }

pub fn Spot.of(cell: Cell) -> Spot { Spot { column: cell.column, row: cell.row } }

pub fn Spot.cell(self) -> Cell? { Cell.at(@column, @row) }

pub type Stroke { tool: Tool, ink: Ink, start: Spot, pub readonly end: Spot, trail: Section }

pub fn Stroke.new(tool: Tool, ink: Ink, start: Spot) -> Stroke {
  Stroke { tool, ink, start, end: start, trail: Section.of(line(start, start)) }
}

pub fn Stroke.extended(self, to: Spot) -> Stroke {
  Stroke { ..self, end: to, trail: @trail.plus(line(@end, to)) }
}

pub fn Stroke.applied(self, before: Drawing) -> Drawing {
  match @tool {
    :brush => before.painted(@trail.cells, @ink)
    :box => before.painted(all_cells.filter(cell => @is_in_box(cell)), @ink)
    :oval => before.painted(all_cells.filter(cell => @is_in_oval(cell)), @ink)
    :move => before.moved(@end.column - @start.column, @end.row - @start.row)
  }
}

fn Stroke.is_in_box(self, cell: Cell) -> Bool {
  (x, y) = @place_of(cell)
  x.abs() < 1.0 and y.abs() < 1.0
}

fn Stroke.is_in_oval(self, cell: Cell) -> Bool {
  (x, y) = @place_of(cell)
  x.hypot(y) <= 1.0
}

// Where the cell's middle is in the box that's been dragged out, whose edges are at -1 and 1.
fn Stroke.place_of(self, cell: Cell) -> (F64, F64) {
  (between(cell.column, @start.column, @end.column), between(cell.row, @start.row, @end.row))
}

fn between(at: Int, from: Int, to: Int) -> F64 {
  F64(2 * at - from - to) / F64((to - from).abs() + 1)
}

// The line never steps diagonally, so even a quick stroke paints metal that's in one piece.
fn line(from: Spot, to: Spot) -> List<Cell> {
  (across, along) = (to.column - from.column, to.row - from.row)
  steps = across.abs() + along.abs()
  var cells = List<Cell>()
  for step in 0..=steps {
    steps_across = (step * across.abs() + steps / 2) / max(steps, 1)
    column = from.column + steps_across * across.sign()
    row = from.row + (step - steps_across) * along.sign()
    if Cell.at(column, row) is some(cell) { cells.push(cell) }
  }

  cells
}
