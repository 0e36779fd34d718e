import random
import ./geometry_model { count_pieces_and_holes }
import ./grid { all_cells }
import ./helpers { bar, drawn }

fn corners_of(rows: [Str]) -> List<Text> {
  contours_of(drawn(rows)).map(it => it.corners.map(node => "{node.x},{node.y}").join(" "))
}

test "an outline has points only at its corners" {
  expect corners_of(["#..", "#..", "###"]) == ["0,3 3,3 3,2 1,2 1,0 0,0"]
  expect corners_of(["."]).is_empty()
}

test "pieces that meet at a corner have an outline each" {
  expect corners_of(["#.", ".#"]) == ["1,2 2,2 2,1 1,1", "0,1 1,1 1,0 0,0"]
  expect corners_of([".#.", "#.#", ".#."]).size == 4
}

test "a hole has its own outline, even if it meets another hole or the open air at a corner" {
  expect corners_of([".##", "#.#", "###"]) == ["0,3 3,3 3,0 1,0 1,1 0,1", "1,2 1,1 2,1 2,2"]
  expect corners_of(["####", "#.##", "##.#", "####"])
    == ["0,4 4,4 4,0 0,0", "2,3 2,2 3,2 3,3", "1,2 1,1 2,1 2,2"]
}

fn check_contours(section: Section) {
  contours = contours_of(section)
  expect contours.size == count_pieces_and_holes(section.cells)
  expect contours == contours_of(Section.of(section.cells.reversed()))

  // Each outline turns at every point, and never comes to the same place twice.
  var uprights = List<(Int, Int)>()
  for Contour { corners } in contours {
    var passed = Set<Node>()
    for i, from in corners {
      (to, after) = (corners[(i + 1) % corners.size], corners[(i + 2) % corners.size])
      expect (from.x == to.x) != (from.y == to.y) and (from.x == to.x) != (to.x == after.x)
      var at = from
      while at != to {
        expect passed.add(at)
        next = Node { x: at.x + (to.x - at.x).clamp(-1, 1), y: at.y + (to.y - at.y).clamp(-1, 1) }
        if next.x == at.x { uprights.push((at.x, min(at.y, next.y))) }
        at = next
      }
    }
  }

  // CAD takes a place to be inside if a line from there crosses the outlines an odd number of
  // times.
  inside = all_cells.filter(
    cell => uprights.count(((x, y)) => y == cell.row and x <= cell.column) % 2 == 1
  )
  expect inside == section.cells.sorted_by(cell => cell.index())
}

test "the outlines of any scatter of metal enclose just that metal" (seed: u64) {
  var rng = random.new(seed)
  (size, density) = (1 + rng.below(32), rng.float())
  scatter = Section.of(bar(size, size).cells.filter(_ => rng.float() < density))
  check_contours(scatter.moved(rng.below(33 - size), rng.below(33 - size)) else panic("it fits"))
}

test "so do those of the whole grid, a checkerboard, and rings inside rings" {
  check_contours(bar(32, 32))
  check_contours(Section.of(all_cells.filter(it => (it.column + it.row) % 2 == 0)))
  check_contours(
    Section.of(all_cells.filter(it => max((it.column - 15).abs(), (it.row - 15).abs()) % 2 == 0))
  )
}
