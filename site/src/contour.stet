// The closed lines round a section's pieces and holes. Each keeps the metal on its left, so it runs
// counterclockwise round a piece, and clockwise round a hole.
import ./outline { Edge, Node, exposed_edges }
import ./pieces { piece_at }
import ./section { Section }

// The last corner leads back to the first.
pub data Contour { corners: List<Node> }

// They come in the same order wherever the shape is, and however it was painted.
pub fn contours_of(section: Section) -> List<Contour> {
  var contours = List<Contour>(), rest = copy section
  while rest.cells.min_by(cell => (-cell.row, cell.column)) is some(first) {
    joined = piece_at(rest, first)
    piece = Section.of(rest.cells.filter(cell => joined.has(cell)))
    var edges = exposed_edges(piece.cells).sorted_by(edge => (-edge.start().y, edge.start().x))
    while not edges.is_empty() { contours.push(follow(edit edges)) }
    rest = rest.minus(piece.cells)
  }

  contours
}

// Takes one contour out of a piece's edges. The first edge is the lowest and leftmost, so it starts
// at a corner.
fn follow(edit edges: List<Edge>) -> Contour {
  require not edges.is_empty()

  var edge = edges.remove(0), corners: List<Node> = [edge.start()]
  while edge.end() != corners[0] {
    next = edges.remove(find_next(edges, edge))
    if next.side != edge.side { corners.push(next.start()) }
    edge = next
  }

  Contour { corners }
}

// Where a piece touches itself at a corner, there are two ways on. Air doesn't get past a corner,
// so this turns right, to stay with the same hole.
fn find_next(edges: [Edge], last: Edge) -> Int {
  (right, down) = (last.side.right, last.side.down)
  turn = edges.find_where(
    edge => edge.start() == last.end() and edge.side.right == -down and edge.side.down == right
  )

  turn else edges.find_where(edge => edge.start() == last.end()) else panic("an outline is closed")
}
