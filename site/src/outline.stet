// The edges of a set of cells, and SVG paths for them, in a space where a cell is one unit wide.
import ./grid { Cell, Mask }
import ./sums { sum_splits }

part proofs/outline

// `right` and `down` lead to the cell on the other side of the edge.
pub table Side | right: Int | down: Int {
  north        | 0          | -1
  south        | 0          | 1
  west         | -1         | 0
  east         | 1          | 0
}

// An edge runs from the grid point (x, y), one unit to the right or one unit down.
pub data Edge { side: Side, x: Int, y: Int }

pub fn Edge.is_level(self) -> Bool { @side.down != 0 }

// A grid point, where cells meet.
pub data Node { x: Int, y: Int }

// From its start to its end, an edge has its own cell on the left.
pub fn Edge.start(self) -> Node {
  Node { x: @x + if @side == :north { 1 } else { 0 }, y: @y + if @side == :east { 1 } else { 0 } }
}

pub fn Edge.end(self) -> Node {
  Node { x: @x + if @side == :south { 1 } else { 0 }, y: @y + if @side == :west { 1 } else { 0 } }
}

// Coming along a cell's row from the left, it's 1 for an edge that leads into metal, and −1 for one
// that leads out.
pub spec fn Edge.passes(self, cell: Cell) -> Int {
  if @y != cell.row or @x > cell.column { return 0 }
  match @side {
    :west => 1
    :east => -1
    else => 0
  }
}

pub fn exposed_edges(cells: [Cell]) -> List<Edge> {
  claim if cells.all_distinct(it => it) {
    every cell: Cell {
      result.sum(edge => edge.passes(cell)) == if cells.has(cell) { 1 } else { 0 }
    }
  }

  inside = Mask.of(cells)
  var edges = List<Edge>()
  for at, cell in cells {
    invariant every probe: Cell {
      edges.sum(edge => edge.passes(probe))
        == cells[..at].sum(it => exposure(it, cells, probe.column, probe.row))
    }

    spec before = edges
    for done, side in Side.all {
      invariant every probe: Cell {
        edges.sum(edge => edge.passes(probe))
          == before.sum(edge => edge.passes(probe))
            + (if done > Int(Side.west) { way_in(cell, cells, probe.column, probe.row) } else { 0 })
            - (if done > Int(Side.east) {
              way_out(cell, cells, probe.column, probe.row)
            } else {
              0
            })
      }

      if cell.shifted(side.right, side.down) is some(next) and inside.has(next) { continue }
      edges.push(Edge {
        side,
        x: cell.column + max(side.right, 0),
        y: cell.row + max(side.down, 0),
      })
    }
  }

  prove every probe: Cell {
    if cells.all_distinct(it => it) {
      cells.sum(it => exposure(it, cells, probe.column, probe.row))
        == if cells.has(probe) { 1 } else { 0 }
    }
  } by {
    exposures_add_up(cells, probe.column, probe.row)
  }

  edges
}

pub fn outline_path(cells: [Cell]) -> Text {
  exposed_edges(cells)
    .map(edge => "M{edge.x} {edge.y}{if edge.is_level() { "h1" } else { "v1" }}")
    .join("")
}

pub fn fill_path(cells: [Cell]) -> Text {
  cells.map(cell => "M{cell.column} {cell.row}h1v1h-1z").join("")
}

expect outline_path([Cell { column: 0, row: 2 }, Cell { column: 1, row: 2 }])
  == "M0 2h1M0 3h1M0 2v1M1 2h1M1 3h1M2 2v1"
