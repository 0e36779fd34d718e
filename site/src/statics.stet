// The stress in a bent section, for claims to be judged by, and the proof that it's the right one.
// Beam theory takes stress to vary linearly across a section, and only one such stress holds the
// load up.
import ./grid { Cell }
import ./inertia { moments_are_exact }
import ./moments { Moments, balances, x_of, x_squared, x_times_y, y_of, y_squared }
import ./sums { sum_splits }

// Ixy·x − Iyy·y, at a place that's `right` and `down` half cells from the middle of `cell`. With
// lengths in cells, the stress there is 6 × load × length × lever / determinant.
pub spec fn lever_at(cells: [Cell], cell: Cell, right: Int, down: Int) -> Int {
  moments = Moments.of(cells)
  moments.product * (2 * x_of(cell, cells) + right * cells.size)
    - moments.sideways * (2 * y_of(cell, cells) + down * cells.size)
}

// The stress neither stretches the arm nor swings it to the side, and its moment is just the
// load's, with the top in tension. That's ∫σ dA = 0, ∫σx dA = 0 and ∫σy dA = −load × length.
pub proof fn stress_holds_the_load(cells: [Cell]) {
  spec moments = Moments.of(cells)
  claim cells.sum(cell => lever_at(cells, cell, 0, 0)) == 0
  claim cells.sum(cell => lever_times_x(cells, cell)) == 0
  claim cells.sum(cell => lever_times_y(cells, cell)) == -2 * cells.size * moments.determinant()

  spec a = 2 * moments.product
  spec b = -2 * moments.sideways
  balances(cells)
  moments_are_exact(cells)
  sum_splits(
    cells,
    it => lever_at(cells, it, 0, 0),
    a,
    it => x_of(it, cells),
    b,
    it => y_of(it, cells),
    0,
    _ => 0,
    0,
  )
  sum_splits(
    cells,
    it => lever_times_x(cells, it),
    a,
    it => x_squared(it, cells),
    b,
    it => x_times_y(it, cells),
    0,
    _ => 0,
    0,
  )
  sum_splits(
    cells,
    it => lever_times_y(cells, it),
    a,
    it => x_times_y(it, cells),
    b,
    it => y_squared(it, cells),
    0,
    _ => 0,
    0,
  )
}

// ∫lever·x dA over one cell, multiplied by 12 times the number of cells. Since the lever is linear,
// that's the product at the middle, plus 1/12 of the lever's rise across the cell.
spec fn lever_times_x(cells: [Cell], cell: Cell) -> Int {
  12 * lever_at(cells, cell, 0, 0) * x_of(cell, cells)
    + cells.size * (lever_at(cells, cell, 1, 0) - lever_at(cells, cell, -1, 0))
}

spec fn lever_times_y(cells: [Cell], cell: Cell) -> Int {
  12 * lever_at(cells, cell, 0, 0) * y_of(cell, cells)
    + cells.size * (lever_at(cells, cell, 0, 1) - lever_at(cells, cell, 0, -1))
}
