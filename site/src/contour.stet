// The closed lines round a section's pieces and holes. Each keeps the metal on its left, so it runs
// counterclockwise round a piece, and clockwise round a hole.
import ./grid { Cell }
import ./outline { Edge, Node, exposed_edges }
import ./pieces { piece_at }
import ./section { Section }

// The last corner leads back to the first.
pub data Contour { corners: List<Node> }

// Each side is level or upright, so it runs along the cells' edges.
pub spec fn Contour.is_square(self) -> Bool {
  @corners.size > 0
    and is_square_path(@corners)
    and are_in_line(@corners[@corners.size - 1], @corners[0])
}

spec fn is_square_path(path: [Node]) -> Bool {
  every i in 1..path.size { are_in_line(path[i - 1], path[i]) }
}

spec fn are_in_line(a: Node, b: Node) -> Bool { a.x == b.x or a.y == b.y }

// How many times it goes round the cell counterclockwise. That's how often it passes down through
// the cell's row, to the left of the cell, less how often it passes up.
pub spec fn Contour.turns_round(self, cell: Cell) -> Int {
  if @corners.size == 0 { return 0 }
  passes_along(@corners, cell) + passes(@corners[@corners.size - 1], @corners[0], cell)
}

spec fn passes_along(path: [Node], cell: Cell) -> Int {
  if path.size < 2 { return 0 }
  passes_along(path[..path.size - 1], cell) + passes(path[path.size - 2], path[path.size - 1], cell)
}

spec fn passes(from: Node, to: Node, cell: Cell) -> Int {
  if from.x > cell.column { return 0 }
  if from.y <= cell.row < to.y { 1 } else if to.y <= cell.row < from.y { -1 } else { 0 }
}

// They come in the same order wherever the shape is, and however it was painted.
pub fn contours_of(section: Section) -> List<Contour> {
  // They enclose each cell of metal once, and nothing else.
  claim every contour in result { contour.is_square() }
  claim every cell: Cell {
    result.sum(contour => contour.turns_round(cell)) == if section.has(cell) { 1 } else { 0 }
  }

  var contours = List<Contour>(), rest = copy section
  while rest.cells.min_by(cell => (-cell.row, cell.column)) is some(first) {
    invariant every contour in contours { contour.is_square() }
    invariant every cell: Cell {
      contours.sum(contour => contour.turns_round(cell)) + (if rest.has(cell) { 1 } else { 0 })
        == if section.has(cell) { 1 } else { 0 }
    }

    joined = piece_at(rest, first)
    piece = Section.of(rest.cells.filter(cell => joined.has(cell)))
    var edges = exposed_edges(piece.cells).sorted_by(edge => (-edge.start().y, edge.start().x))
    while not edges.is_empty() {
      invariant every cell: Cell {
        contours.sum(contour => contour.turns_round(cell))
            + edges.sum(edge => edge.passes(cell))
            + (if rest.has(cell) and not piece.has(cell) { 1 } else { 0 })
          == if section.has(cell) { 1 } else { 0 }
      }

      contours.push(follow(edit edges))
    }

    rest = rest.minus(piece.cells)
  }

  contours
}

// Takes one contour out of a piece's edges. The first edge is the lowest and leftmost, so it starts
// at a corner.
fn follow(edit edges: List<Edge>) -> Contour {
  require not edges.is_empty()
  claim result.is_square()
  claim every cell: Cell {
    result.turns_round(cell) + edges.sum(it => it.passes(cell))
      == (old edges).sum(it => it.passes(cell))
  }

  var edge = edges.remove(0), corners: List<Node> = [edge.start()]
  while edge.end() != corners[0] {
    invariant corners.size > 0 and is_square_path(corners)
    invariant if edge.is_level() {
      corners[corners.size - 1].y == edge.y
    } else {
      corners[corners.size - 1].x == edge.x
    }

    invariant every cell: Cell {
      passes_along(corners, cell)
          + passes(corners[corners.size - 1], edge.end(), cell)
          + edges.sum(it => it.passes(cell))
        == (old edges).sum(it => it.passes(cell))
    }

    next = edges.remove(find_next(edges, edge))
    if next.side != edge.side { corners.push(next.start()) }
    edge = next
  }

  Contour { corners }
}

// Where a piece touches itself at a corner, there are two ways on. Air doesn't get past a corner,
// so this turns right, to stay with the same hole.
fn find_next(edges: [Edge], last: Edge) -> Int {
  claim 0 <= result < edges.size and edges[result].start() == last.end()

  (right, down) = (last.side.right, last.side.down)
  turn = edges.find_where(
    edge => edge.start() == last.end() and edge.side.right == -down and edge.side.down == right
  )

  turn else edges.find_where(edge => edge.start() == last.end()) else panic("an outline is closed")
}
