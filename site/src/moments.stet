// What a balance point and a second moment are, written from their definitions, for claims to be
// judged by. The code works them out another way, and must never share a function with this file.
//
// Distances are multiplied by the number of cells, which makes them whole.
import ./grid { Cell }
import ./sums { sum_splits }

// The three second moments, in cells⁴, each multiplied by 12 × `count`.
pub spec data Moments { count: Int, vertical: Int, sideways: Int, product: Int }

pub spec fn Moments.of(cells: [Cell]) -> Moments {
  opaque

  count = cells.size
  if count == 0 {
    return Moments { count, vertical: 0, sideways: 0, product: 0 }
  }

  Moments {
    count,
    vertical: ixx(cells) / count,
    sideways: iyy(cells) / count,
    product: ixy(cells) / count,
  }
}

pub spec fn Moments.determinant(self) -> Int { @vertical * @sideways - @product * @product }

// How far a cell's middle is to the right of the balance point.
pub spec fn x_of(cell: Cell, cells: [Cell]) -> Int {
  cells.size * cell.column - cells.sum(it => it.column)
}

// How far a cell's middle is below the balance point.
pub spec fn y_of(cell: Cell, cells: [Cell]) -> Int {
  cells.size * cell.row - cells.sum(it => it.row)
}

// Ixx = ∫y² dA, Iyy = ∫x² dA and Ixy = ∫xy dA, each multiplied by 12 times the square of the number
// of cells.
pub spec fn ixx(cells: [Cell]) -> Int { cells.sum(cell => y_squared(cell, cells)) }

pub spec fn iyy(cells: [Cell]) -> Int { cells.sum(cell => x_squared(cell, cells)) }

pub spec fn ixy(cells: [Cell]) -> Int { cells.sum(cell => x_times_y(cell, cells)) }

// Over a unit square, y² comes to its value at the middle plus 1/12.
pub spec fn y_squared(cell: Cell, cells: [Cell]) -> Int {
  12 * y_of(cell, cells) * y_of(cell, cells) + cells.size * cells.size
}

pub spec fn x_squared(cell: Cell, cells: [Cell]) -> Int {
  12 * x_of(cell, cells) * x_of(cell, cells) + cells.size * cells.size
}

pub spec fn x_times_y(cell: Cell, cells: [Cell]) -> Int {
  12 * x_of(cell, cells) * y_of(cell, cells)
}

// The section would rest level on a pin at the point that x and y are measured from.
pub proof fn balances(cells: [Cell]) {
  claim cells.sum(cell => x_of(cell, cells)) == 0
  claim cells.sum(cell => y_of(cell, cells)) == 0

  spec count = cells.size
  sum_splits(
    cells,
    it => x_of(it, cells),
    count,
    it => it.column,
    0,
    _ => 0,
    0,
    _ => 0,
    -cells.sum(it => it.column),
  )
  sum_splits(
    cells,
    it => y_of(it, cells),
    count,
    it => it.row,
    0,
    _ => 0,
    0,
    _ => 0,
    -cells.sum(it => it.row),
  )
}

// Any metal at all resists bending in every direction. This is the Cauchy–Schwarz inequality.
pub proof fn resists_bending(cells: [Cell]) {
  require cells.size > 0
  claim ixx(cells) > 0 and iyy(cells) > 0
  claim ixx(cells) * iyy(cells) > ixy(cells) * ixy(cells)

  prove ixx(cells) > 0 and iyy(cells) > 0

  spec a = ixy(cells)
  spec b = iyy(cells)
  spec own = (a * a + b * b) * cells.size * cells.size
  sum_splits(
    cells,
    it => 12 * squared(a * x_of(it, cells) - b * y_of(it, cells)) + own,
    a * a,
    it => x_squared(it, cells),
    -2 * a * b,
    it => x_times_y(it, cells),
    b * b,
    it => y_squared(it, cells),
    0,
  )
  prove own > 0

  // That's a sum of squares and more, so it's positive, and it comes to Iyy times the determinant.
  prove b * (ixx(cells) * b - a * a) > 0
}

pub spec fn squared(number: Int) -> Int {
  claim result >= 0

  number * number
}

pub spec fn cubed(number: Int) -> Int { number * number * number }
