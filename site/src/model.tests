// A plain model in meters, newtons and pascals, which shares no formula with the page. It splits
// the load along the principal axes, and bends the arm about each one separately.
import ./grid { Cell }
import ./job { Job, megapascal, millimeter, newton }

pub type Model {
  cells: List<Cell>,
  side: F64,
  length: F64,
  load: F64,
  modulus: F64,
  mean_column: F64,
  mean_row: F64,
  cos: F64,
  sin: F64,
  pub readonly first: F64,
  pub readonly second: F64,
  pub readonly shear: F64 = 0.0,
}

fn meters(length: i128) -> F64 { F64(length) / F64(1000 * millimeter) }

pub fn Model.of(cells: [Cell], job: Job) -> Model {
  side = meters(job.cell_side)
  mean_column = F64(cells.sum(it => it.column)) / F64(cells.size)
  mean_row = F64(cells.sum(it => it.row)) / F64(cells.size)
  middles =
    cells.map(it => ((F64(it.column) - mean_column) * side, (F64(it.row) - mean_row) * side))

  var spread = 0.0, skew = 0.0
  for (x, y) in middles {
    spread += x * x - y * y
    skew += 2.0 * x * y
  }

  (cos, sin) = ((skew.atan2(spread) / 2.0).cos(), (skew.atan2(spread) / 2.0).sin())

  var first = 0.0, second = 0.0
  for (x, y) in middles {
    first += ((x * cos + y * sin) * side).powi(2) + side.powi(4) / 12.0
    second += ((y * cos - x * sin) * side).powi(2) + side.powi(4) / 12.0
  }

  (length, load, modulus) =
    (meters(job.length), F64(job.load) / F64(newton), 1e9 * F64(job.material.modulus_gpa))
  bent = Model {
    cells,
    side,
    length,
    load,
    modulus,
    mean_column,
    mean_row,
    cos,
    sin,
    first,
    second,
  }

  Model { ..bent, shear: bent.find_shear() }
}

// The tension at the wall, `right` and `down` cells from the middle of a cell.
pub fn Model.tension(self, cell: Cell, right: F64 = 0.0, down: F64 = 0.0) -> F64 {
  x = (F64(cell.column) + right - @mean_column) * @side
  y = (F64(cell.row) + down - @mean_row) * @side
  -@load * @length
    * (@sin * (x * @cos + y * @sin) / @first + @cos * (y * @cos - x * @sin) / @second)
}

const corners = [(-0.5, -0.5), (0.5, -0.5), (-0.5, 0.5), (0.5, 0.5)]

pub fn Model.stress_in(self, cell: Cell) -> F64 {
  var peak = 0.0
  for (right, down) in corners {
    peak = max(peak, @tension(cell, right: right, down: down).abs())
  }

  peak
}

// The greatest tension at any corner if `sign` is 1, or the greatest compression if it's −1.
pub fn Model.greatest(self, sign: F64) -> F64 {
  var peak = 0.0
  for cell in @cells {
    for (right, down) in corners {
      peak = max(peak, sign * @tension(cell, right: right, down: down))
    }
  }

  peak
}

pub fn Model.stress(self) -> F64 {
  var peak = 0.0
  for cell in @cells { peak = max(peak, @stress_in(cell)) }
  peak
}

// In proportion to the energy that a cell stores. Gauss's four points integrate σ² exactly.
pub fn Model.energy_in(self, cell: Cell) -> F64 {
  near = 0.5 / (3.0).sqrt()
  var energy = 0.0
  for (right, down) in [(-near, -near), (near, -near), (-near, near), (near, near)] {
    energy += @tension(cell, right: right, down: down).powi(2)
  }

  energy
}

fn Model.give(self) -> F64 { @load * @length.powi(3) / (3.0 * @modulus) }

pub fn Model.sag_from_shear(self) -> F64 { @shear * @length / (@modulus / 2.6) }

pub fn Model.sag(self) -> F64 {
  @give() * (@sin * @sin / @first + @cos * @cos / @second) + @sag_from_shear()
}

pub fn Model.drift(self) -> F64 { @give() * @sin * @cos * (1.0 / @first - 1.0 / @second) }

pub fn Model.deflection(self) -> F64 { @sag().hypot(@drift()) }

// The force in any part of the section grows from nothing at the load to its most at the wall, and
// all of it comes across the joints round that part. This makes the joints stronger until they can
// pass all the tension to the metal that's in compression.
fn Model.find_shear(self) -> F64 {
  metal = places_of(@cells)
  var forces = List.filled(span * span, 0.0), strength = 0.0
  for cell in @cells {
    forces[place(cell.column, cell.row)] = @tension(cell) * @side * @side
  }

  loop {
    part = stranded(metal, forces, strength)
    var force = 0.0, joints = 0
    for at in 0..span * span {
      if not part[at] { continue }
      force += forces[at]
      joints += steps.count(step => metal[at + step] and not part[at + step])
    }

    if joints == 0 or force / F64(joints) <= strength { return strength / (@side * @length) }
    strength = force / F64(joints)
  }
}

// Passes tension to the nearest compression, one path at a time, and returns the metal that's left
// with no way to get rid of it.
fn stranded(metal: [Bool], take forces: List<F64>, strength: F64) -> List<Bool> {
  var spare = List.filled(span * span, [strength; 4]), stuck = List.filled(span * span, false)
  var seen_on = List.filled(span * span, 0), came_by = List.filled(span * span, 0), trip = 0
  for start in 0..span * span {
    while forces[start] > 0.0 and not stuck[start] {
      trip += 1
      seen_on[start] = trip
      var reached: List<Int> = [start], done = 0
      while reached.get(done) is some(at) and forces[at] >= 0.0 {
        for way, step in steps {
          next = at + step
          if metal[next] and not stuck[next] and seen_on[next] != trip and spare[at][way] > 0.0 {
            seen_on[next] = trip
            came_by[next] = way
            reached.push(next)
          }
        }

        done += 1
      }

      end = reached.get(done) else {
        for at in reached { stuck[at] = true }
        continue
      }

      var path = List<(Int, Int)>(), at = end, amount = min(forces[start], -forces[end])
      while at != start {
        way = came_by[at]
        at -= steps[way]
        path.push((at, way))
        amount = min(amount, spare[at][way])
      }

      forces[start] -= amount
      forces[end] += amount
      for (from, way) in path {
        spare[from][way] -= amount
        spare[from + steps[way]][3 - way] += amount
      }
    }
  }

  stuck
}

// The greatest share of any of its limits that the arm uses.
pub fn Model.usage(self, job: Job) -> F64 {
  stress = max(@stress(), @shear * (3.0).sqrt())
  allowed = 1e6 * F64(job.stress_limit) / F64(megapascal)
  max(stress / allowed, @deflection() / meters(job.deflection_limit))
}

// The model's grid has a margin of empty places around it, so it has no edges to think about.
const margin = 5
const span = 32 + 2 * margin

// These lead to the places beside one. Way 3 − n is the opposite of way n.
const steps = [-span, -1, 1, span]

fn place(column: Int, row: Int) -> Int { (row + margin) * span + column + margin }

fn places_of(cells: [Cell]) -> List<Bool> {
  var metal = List.filled(span * span, false)
  for cell in cells { metal[place(cell.column, cell.row)] = true }
  metal
}

// The places that can be reached from `start` without going between metal and air.
fn flood(metal: [Bool], start: Int) -> List<Bool> {
  var reached = List.filled(span * span, false), waiting: List<Int> = [start]
  while waiting.pop() is some(at) {
    if metal.get(at) != metal[start] or reached[at] { continue }
    reached[at] = true
    waiting.extend([at - 1, at + 1, at - span, at + span])
  }

  reached
}

pub fn first_piece(cells: [Cell]) -> List<Cell> {
  start = cells.first() else return []
  reached = flood(places_of(cells), place(start.column, start.row))
  cells.filter(it => reached[place(it.column, it.row)])
}

pub fn has_hole(cells: [Cell]) -> Bool {
  flood(places_of(cells), 0).count(it => it) + cells.size < span * span
}

// How many pieces there are, together with the holes that each of them has.
pub fn count_pieces_and_holes(cells: [Cell]) -> Int {
  piece = first_piece(cells)
  if piece.is_empty() { return 0 }
  metal = places_of(piece)
  var seen = copy metal, airs = 0
  for at in 0..span * span {
    if seen[at] { continue }
    airs += 1
    for other, is_reached in flood(metal, at) {
      if is_reached { seen[other] = true }
    }
  }

  // The open air stands for the piece itself.
  airs + count_pieces_and_holes(cells.filter(it => not piece.has(it)))
}

// The empty places that the open air reaches.
pub type Air { reached: List<Bool> }

pub fn Air.around(cells: [Cell]) -> Air { Air { reached: flood(places_of(cells), 0) } }

pub fn Air.is_within(self, depth: Int, cell: Cell) -> Bool {
  for down in -depth..=depth {
    for right in -depth..=depth {
      if @reached[place(cell.column + right, cell.row + down)] { return true }
    }
  }

  false
}

// The metal that a cut leaves, as the shop would judge it.
pub type Part { metal: List<Bool> }

pub fn Part.of(cells: [Cell]) -> Part { Part { metal: places_of(cells) } }

// Empty places join the cell to each empty place that's within the wall of it, without leaving the
// rectangle that the two span.
pub fn Part.keeps_wall(self, wall: Int, cell: Cell) -> Bool {
  for row in cell.row - wall..=cell.row + wall {
    for column in cell.column - wall..=cell.column + wall {
      if not @metal[place(column, row)] and not @joins(cell, column, row) { return false }
    }
  }

  true
}

fn Part.joins(self, cell: Cell, column: Int, row: Int) -> Bool {
  var reached: List<Int> = [place(cell.column, cell.row)], done = 0
  while reached.get(done) is some(at) {
    if at == place(column, row) { return true }
    for step in steps {
      (x, y) = ((at + step) % span - margin, (at + step) / span - margin)
      is_inside = (x - column) * (x - cell.column) <= 0 and (y - row) * (y - cell.row) <= 0
      if is_inside and not @metal[at + step] and not reached.has(at + step) {
        reached.push(at + step)
      }
    }

    done += 1
  }

  false
}

// Some square as wide as the cutter has the cell in it, and no metal.
pub fn Part.admits(self, cutter: Int, cell: Cell) -> Bool {
  square(cell.column, cell.row, cutter).any(((x, y)) => {
    square(x - cutter + 1, y - cutter + 1, cutter).all(((a, b)) => not @metal[place(a, b)])
  })
}

fn square(left: Int, top: Int, width: Int) -> List<(Int, Int)> {
  List.filled_by(width * width, at => (left + at % width, top + at / width))
}

// A mirror through the middle of the box round some metal. `sum` is that of the box's two ends.
pub type Fold { is_sideways: Bool, sum: Int }

fn Fold.image(self, x: Int, y: Int) -> (Int, Int) {
  if @is_sideways { (@sum - x, y) } else { (x, @sum - y) }
}

pub fn Fold.fits(self, cells: [Cell]) -> Bool {
  metal = places_of(cells)
  cells.all(it => {
    (x, y) = @image(it.column, it.row)
    metal[place(x, y)]
  })
}

// The ways in which the metal is its own mirror image.
pub fn folds_of(cells: [Cell]) -> List<Fold> {
  folds = [true, false].map(is_sideways => {
    lines = cells.map(it => if is_sideways { it.column } else { it.row }).sorted()
    Fold { is_sideways, sum: lines[0] + lines[lines.size - 1] }
  })

  folds.filter(fold => fold.fits(cells))
}

// The metal under each placing of the cutter, together with its images in these folds.
pub fn placings(cells: [Cell], cutter: Int, folds: [Fold]) -> List<List<Cell>> {
  metal = places_of(cells)
  square(1 - cutter, 1 - cutter, 31 + cutter).map(((left, top)) => {
    var under = square(left, top, cutter)
    for fold in folds { under.extend(under.map(((x, y)) => fold.image(x, y))) }
    taken =
      under.filter_map(((x, y)) => Cell.at(x, y)).filter(it => metal[place(it.column, it.row)])
    Set.of(taken).keys().sorted_by(it => it.index())
  })
}
