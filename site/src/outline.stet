// The edges of a set of cells, and SVG paths for them, in a space where a cell is one unit wide.
import ./grid { Cell, Mask }

// `right` and `down` lead to the cell on the other side of the edge.
pub table Side | right: Int | down: Int {
  north        | 0          | -1
  south        | 0          | 1
  west         | -1         | 0
  east         | 1          | 0
}

// An edge runs from the grid point (x, y), one unit to the right or one unit down.
pub data Edge { side: Side, x: Int, y: Int }

pub fn Edge.is_level(self) -> Bool { @side.down != 0 }

// A grid point, where cells meet.
pub data Node { x: Int, y: Int }

// From its start to its end, an edge has its own cell on the left.
pub fn Edge.start(self) -> Node {
  Node { x: @x + if @side == :north { 1 } else { 0 }, y: @y + if @side == :east { 1 } else { 0 } }
}

pub fn Edge.end(self) -> Node {
  Node { x: @x + if @side == :south { 1 } else { 0 }, y: @y + if @side == :west { 1 } else { 0 } }
}

pub fn exposed_edges(cells: [Cell]) -> List<Edge> {
  inside = Mask.of(cells)
  var edges = List<Edge>()
  for cell in cells {
    for side in Side.all {
      if cell.shifted(side.right, side.down) is some(next) and inside.has(next) { continue }
      edges.push(Edge {
        side,
        x: cell.column + max(side.right, 0),
        y: cell.row + max(side.down, 0),
      })
    }
  }

  edges
}

pub fn outline_path(cells: [Cell]) -> Text {
  exposed_edges(cells)
    .map(edge => "M{edge.x} {edge.y}{if edge.is_level() { "h1" } else { "v1" }}")
    .join("")
}

pub fn fill_path(cells: [Cell]) -> Text {
  cells.map(cell => "M{cell.column} {cell.row}h1v1h-1z").join("")
}

expect outline_path([Cell { column: 0, row: 2 }, Cell { column: 1, row: 2 }])
  == "M0 2h1M0 3h1M0 2v1M1 2h1M1 3h1M2 2v1"
