// The grid that both models use. It has a margin of empty places around it, so it has no edges to
// think about.
import ./grid { Cell }

pub const margin = 5
pub const span = 32 + 2 * margin

// These lead to the places beside one. Way 3 − n is the opposite of way n.
pub const steps = [-span, -1, 1, span]

pub fn place(column: Int, row: Int) -> Int { (row + margin) * span + column + margin }

pub fn places_of(cells: [Cell]) -> List<Bool> {
  var metal = List.filled(span * span, false)
  for cell in cells { metal[place(cell.column, cell.row)] = true }
  metal
}
