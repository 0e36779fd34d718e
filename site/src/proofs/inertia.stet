part of inertia

// The moments as `Inertia.of` works them out, but with no limit on their size.
spec fn vertical_of(cells: [Cell]) -> Int {
  12 * (cells.size * cells.sum(it => it.row * it.row) - squared(cells.sum(it => it.row)))
    + squared(cells.size)
}

spec fn sideways_of(cells: [Cell]) -> Int {
  12 * (cells.size * cells.sum(it => it.column * it.column) - squared(cells.sum(it => it.column)))
    + squared(cells.size)
}

spec fn product_of(cells: [Cell]) -> Int {
  12 * (
    cells.size * cells.sum(it => it.column * it.row)
      - cells.sum(it => it.column) * cells.sum(it => it.row)
  )
}

proof fn parallel_axis(cells: [Cell]) {
  spec n = cells.size
  claim n * vertical_of(cells) == ixx(cells)
  claim n * sideways_of(cells) == iyy(cells)
  claim n * product_of(cells) == ixy(cells)

  spec columns = cells.sum(it => it.column)
  spec rows = cells.sum(it => it.row)
  sum_splits(
    cells,
    it => y_squared(it, cells),
    12 * n * n,
    it => it.row * it.row,
    -24 * n * rows,
    it => it.row,
    0,
    _ => 0,
    12 * rows * rows + n * n,
  )
  sum_splits(
    cells,
    it => x_squared(it, cells),
    12 * n * n,
    it => it.column * it.column,
    -24 * n * columns,
    it => it.column,
    0,
    _ => 0,
    12 * columns * columns + n * n,
  )
  sum_splits(
    cells,
    it => x_times_y(it, cells),
    12 * n * n,
    it => it.column * it.row,
    -12 * n * rows,
    it => it.column,
    -12 * n * columns,
    it => it.row,
    12 * columns * rows,
  )
}

proof fn divides_evenly(cells: [Cell]) {
  claim Moments.of(cells) == Moments {
    count: cells.size,
    vertical: vertical_of(cells),
    sideways: sideways_of(cells),
    product: product_of(cells),
  }

  if cells.size > 0 {
    parallel_axis(cells)

    // Each of the three is a multiple of the count.
    cancels(cells.size, product_of(cells))
    cancels(cells.size, vertical_of(cells))
    cancels(cells.size, sideways_of(cells))
  }
}

proof fn cancels(n: Int, a: Int) {
  require n > 0
  claim n * a / n == a
}

proof fn moments_are_in_range(cells: [Cell]) {
  require cells.size <= grid_size * grid_size

  spec vertical = vertical_of(cells)
  spec sideways = sideways_of(cells)
  spec product = product_of(cells)
  claim if cells.size > 0 {
    vertical > 0 and sideways > 0 and vertical * sideways > product * product
  }

  claim 0 <= vertical <= greatest_moment and 0 <= sideways <= greatest_moment
  claim product.abs() <= greatest_moment

  if cells.size > 0 {
    parallel_axis(cells)
    resists_bending(cells)
    scales_down(cells.size, vertical, sideways, product)
    spread_is_bounded(cells, it => it.row)
    spread_is_bounded(cells, it => it.column)
    product_is_bounded(vertical, sideways, product)
  }
}

proof fn scales_down(n: Int, a: Int, b: Int, c: Int) {
  require n > 0 and n * a > 0 and n * b > 0 and (n * a) * (n * b) > (n * c) * (n * c)
  claim a > 0 and b > 0 and a * b > c * c
}

proof fn product_is_bounded(a: Int, b: Int, c: Int) {
  require 0 <= a <= greatest_moment and 0 <= b <= greatest_moment and a * b > c * c
  claim c.abs() <= greatest_moment
}

proof fn spread_is_bounded(cells: [Cell], line: fn(Cell) -> Int) {
  require cells.size <= grid_size * grid_size
  require every cell in cells { 0 <= line(cell) < grid_size }

  spec n = cells.size
  spec total = cells.sum(line)
  spec squares = cells.sum(it => line(it) * line(it))
  claim 12 * (n * squares - total * total) + n * n <= greatest_moment

  spec last = grid_size - 1
  sum_scaled(cells, last, line, it => last * line(it))
  mul_monotonic(squares, last * total, n)

  // The spread is greatest when the mean is half way across.
  prove squared(last * n - 2 * total) >= 0
}

pub proof fn shifted_sums(before: [Cell], after: [Cell], right: Int, down: Int) {
  require is_shift(before, after, right, down)

  spec count = before.size
  spec columns = column_sum(before)
  spec rows = row_sum(before)
  claim column_sum(after) == columns + count * right
  claim row_sum(after) == rows + count * down
  claim column_squares(after) == column_squares(before) + (2 * columns + count * right) * right
  claim row_squares(after) == row_squares(before) + (2 * rows + count * down) * down
  claim products(after) == products(before) + columns * down + (rows + count * down) * right

  if count > 0 {
    last = count - 1
    shifted_sums(before[..last], after[..last], right, down)
    prove columns == column_sum(before[..last]) + before[last].column
    prove rows == row_sum(before[..last]) + before[last].row
    prove products(before) == products(before[..last]) + before[last].column * before[last].row
    prove products(after)
      == products(after[..last]) + (before[last].column + right) * (before[last].row + down)
  }
}
