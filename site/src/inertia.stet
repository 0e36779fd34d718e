// A section's balance point and second moments of area. They're kept as whole numbers, so nothing
// is rounded until a figure is shown.
import ./grid { Cell, grid_size }
import ./moments {
  Moments, ixx, ixy, iyy, resists_bending, squared, x_squared, x_times_y, y_squared,
}
import ./section { Section, fits_the_grid, is_shift }
import ./sums { sum_splits }

part proofs/inertia

// The second moments about the balance point, in cells⁴, each multiplied by 12 × `count` to make it
// whole. `vertical` resists sagging (Ixx), `sideways` resists swaying (Iyy), and `product` (Ixy,
// with y downward) couples the two.
pub type Inertia {
  pub readonly count: Int,
  pub readonly vertical: Int,
  pub readonly sideways: Int,
  pub readonly product: Int,
}
  // The limits are multiplied out by the determinant, which only works if that's positive.
  claim if @count > 0 {
    @vertical > 0 and @sideways > 0 and @vertical * @sideways > @product * @product
  }

  // These keep the determinant and the stresses from overflowing.
  claim 0 <= @count <= grid_size * grid_size
  claim 0 <= @vertical <= greatest_moment and 0 <= @sideways <= greatest_moment
  claim @product.abs() <= greatest_moment

// No section can have more, even if all its cells could be at the grid's two edges.
const greatest_moment = (3 * (grid_size - 1).pow(2) + 1) * grid_size.pow(4)

pub fn column_sum(cells: [Cell]) -> Int { cells.sum(cell => cell.column) }

pub fn row_sum(cells: [Cell]) -> Int { cells.sum(cell => cell.row) }

fn column_squares(cells: [Cell]) -> Int { cells.sum(cell => cell.column * cell.column) }

fn row_squares(cells: [Cell]) -> Int { cells.sum(cell => cell.row * cell.row) }

fn products(cells: [Cell]) -> Int { cells.sum(cell => cell.column * cell.row) }

// By the parallel axis theorem. The `count * count` is each cell's own 1/12, about its middle.
pub fn Inertia.of(section: Section) -> Inertia {
  claim result.moments() == Moments.of(section.cells)
  claim never panics

  cells = section.cells
  proof fits_the_grid(section)
  proof divides_evenly(cells)
  proof moments_are_in_range(cells)
  (count, columns, rows) = (section.count(), column_sum(cells), row_sum(cells))
  Inertia {
    count,
    vertical: 12 * (count * row_squares(cells) - rows * rows) + count * count,
    sideways: 12 * (count * column_squares(cells) - columns * columns) + count * count,
    product: 12 * (count * products(cells) - columns * rows),
  }
}

pub spec fn Inertia.moments(self) -> Moments {
  Moments { count: @count, vertical: @vertical, sideways: @sideways, product: @product }
}

// The divisions that define the moments lose nothing.
pub proof fn moments_are_exact(cells: [Cell]) {
  spec moments = Moments.of(cells)
  claim moments.count == cells.size
  claim cells.size * moments.vertical == ixx(cells)
  claim cells.size * moments.sideways == iyy(cells)
  claim cells.size * moments.product == ixy(cells)

  parallel_axis(cells)
}

pub proof fn determinant_is_positive(cells: [Cell]) {
  require cells.size > 0

  spec moments = Moments.of(cells)
  claim moments.determinant() > 0

  moments_are_exact(cells)
  resists_bending(cells)
}

pub fn Inertia.determinant(self) -> Int {
  claim result == @moments().determinant()
  claim if @count > 0 { result > 0 }
  claim never panics

  @vertical * @sideways - @product * @product
}

// Every stiffness is worked out from an Inertia, which knows nothing of where the
// section is.
pub proof fn moving_keeps_stiffness(section: Section, right: Int, down: Int) {
  claim if section.moved(right, down) is some(moved) { Inertia.of(moved) == Inertia.of(section) }
  claim if section.moved(right, down) is some(moved) {
    Moments.of(moved.cells) == Moments.of(section.cells)
  }

  if section.moved(right, down) is some(moved) {
    shifted_sums(section.cells, moved.cells, right, down)
    prove Inertia.of(moved) == Inertia.of(section)
    divides_evenly(section.cells)
    divides_evenly(moved.cells)
  }
}

// A place or an offset, to the right and down.
pub data Point { x: F64, y: F64 }

// How many cells the balance point is from the middle of `origin`. The origin is taken away in
// whole numbers, before anything is rounded.
fn balance_from(origin: Cell, section: Section) -> Point {
  require not section.is_empty()

  count = section.count()
  Point {
    x: F64(column_sum(section.cells) - count * origin.column) / F64(count),
    y: F64(row_sum(section.cells) - count * origin.row) / F64(count),
  }
}

// Where to draw the balance point, in cells from the grid's top left corner.
pub fn balance_point(section: Section) -> Point {
  require not section.is_empty()

  offset = balance_from(Cell { column: 0, row: 0 }, section)
  Point { x: 0.5 + offset.x, y: 0.5 + offset.y }
}

// Where to find it on the part, in cells from the left and the base of the box round the metal.
pub data Balance { from_left: F64, from_base: F64 }

pub fn Balance.of(section: Section) -> Balance? {
  bounds = try section.bounds()
  offset = balance_from(Cell { column: bounds.left, row: bounds.bottom }, section)
  Balance { from_left: 0.5 + offset.x, from_base: 0.5 - offset.y }
}

// It's the same to the last bit, so it can't be rounded two ways.
pub proof fn moving_keeps_balance(before: Section, after: Section, right: Int, down: Int) {
  require is_shift(before.cells, after.cells, right, down)
  claim identical(Balance.of(after), Balance.of(before))

  shifted_sums(before.cells, after.cells, right, down)
  if before.bounds() is some(here) and after.bounds() is some(there) {
    prove there.left == here.left + right and there.bottom == here.bottom + down
  }
}

// Turns one of the scaled moments into cells⁴.
pub fn Inertia.unscaled(self, moment: Int) -> F64 { F64(moment) / F64(12 * @count) }

// `strong` and `weak` are the second moments about the principal axes, in cells⁴. `tilt` is the
// strong axis's angle above the horizontal, in degrees counterclockwise, from -90 to 90. It's none
// if every axis is as good as any other, as in a square or a tube.
pub data Axes { strong: F64, weak: F64, tilt: F64? }

pub fn Inertia.axes(self) -> Axes {
  mean = @unscaled(@vertical + @sideways) / 2.0
  difference = @unscaled(@vertical - @sideways) / 2.0
  product = @unscaled(@product)
  radius = difference.hypot(product)
  tilt = if radius > 0.0 { some(product.atan2(difference).to_degrees() / 2.0) } else { none }
  Axes { strong: mean + radius, weak: mean - radius, tilt }
}

// The stiffness against a push at `degrees` counterclockwise from the right, in cells⁴. That's the
// second moment of a plain beam whose end would give as far along the push. The end is free to
// drift, so for an uneven shape this is less than the moment about the axis across the push.
pub fn Axes.stiffness_toward(self, degrees: F64) -> F64 {
  from_strong_axis = (degrees - (@tilt else 0.0)).to_radians()
  1.0 / (from_strong_axis.sin().powi(2) / @strong + from_strong_axis.cos().powi(2) / @weak)
}
