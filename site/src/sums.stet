// The one fact about sums that the proofs of the physics need.
import ./grid { Cell }

// If each cell's `whole` is a·f + b·g + c·h + d, then so is the total.
pub proof fn sum_splits(
  cells: [Cell],
  whole: fn(Cell) -> Int,
  a: Int,
  f: fn(Cell) -> Int,
  b: Int,
  g: fn(Cell) -> Int,
  c: Int,
  h: fn(Cell) -> Int,
  d: Int,
) {
  require every cell in cells { whole(cell) == a * f(cell) + b * g(cell) + c * h(cell) + d }
  claim cells.sum(whole) == a * cells.sum(f) + b * cells.sum(g) + c * cells.sum(h) + d * cells.size

  if cells.size > 0 {
    sum_splits(cells[..cells.size - 1], whole, a, f, b, g, c, h, d)
  }
}
