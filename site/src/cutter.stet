// The cutter is taken as a square. A bite is the metal that one placing of it takes, along with the
// placing's mirror images.
import ./grid { Cell, Mask, grid_size }
import ./mirror { Mirror }
import ./section { Section }

pub const widest_cutter = 6

pub type Cutter = Int where 1 <= it <= widest_cutter

// Every bite that takes some metal, and only metal that's free to go.
pub fn bites_of(
  section: Section,
  free: Section,
  cutter: Cutter,
  mirrors: [Mirror],
) -> List<List<Cell>> {
  may_go = Mask.of(free.cells)
  var bites = Set<List<Cell>>()
  for top in 1 - cutter..grid_size {
    rows = section.cells.filter(cell => is_swept(cell.row, top, cutter, mirrors, false))
    for left in 1 - cutter..grid_size {
      bite = rows.filter(cell => is_swept(cell.column, left, cutter, mirrors, true))
      if not bite.is_empty() and bite.all(cell => may_go.has(cell)) { _ = bites.add(bite) }
    }
  }

  bites.keys()
}

// Whether a column or a row is under a cutter that begins at `start`, or under its mirror image.
fn is_swept(line: Int, start: Int, cutter: Cutter, mirrors: [Mirror], is_column: Bool) -> Bool {
  start <= line < start + cutter
    or mirrors.any(it => it.is_upright == is_column and start <= it.total - line < start + cutter)
}
