// A plain model of a beam, in meters, newtons and pascals, which shares no formula with the page.
// It splits the load along the principal axes, and bends the arm about each one separately.
import ./exact_units { megapascal, millimeter, newton }
import ./grid { Cell }
import ./job { Job }
import ./model_grid { place, places_of, span, steps }

pub type Model {
  cells: List<Cell>,
  side: F64,
  length: F64,
  load: F64,
  modulus: F64,
  mean_column: F64,
  mean_row: F64,
  cos: F64,
  sin: F64,
  pub readonly first: F64,
  pub readonly second: F64,
  pub readonly shear: F64 = 0.0,
}

fn meters(length: i128) -> F64 { F64(length) / F64(1000 * millimeter) }

pub fn Model.of(cells: [Cell], job: Job) -> Model {
  side = meters(job.cell_side)
  mean_column = F64(cells.sum(it => it.column)) / F64(cells.size)
  mean_row = F64(cells.sum(it => it.row)) / F64(cells.size)
  middles =
    cells.map(it => ((F64(it.column) - mean_column) * side, (F64(it.row) - mean_row) * side))

  var spread = 0.0, skew = 0.0
  for (x, y) in middles {
    spread += x * x - y * y
    skew += 2.0 * x * y
  }

  (cos, sin) = ((skew.atan2(spread) / 2.0).cos(), (skew.atan2(spread) / 2.0).sin())

  var first = 0.0, second = 0.0
  for (x, y) in middles {
    first += ((x * cos + y * sin) * side).powi(2) + side.powi(4) / 12.0
    second += ((y * cos - x * sin) * side).powi(2) + side.powi(4) / 12.0
  }

  (length, load, modulus) =
    (meters(job.length), F64(job.load) / F64(newton), 1e9 * F64(job.material.modulus_gpa))
  bent = Model {
    cells,
    side,
    length,
    load,
    modulus,
    mean_column,
    mean_row,
    cos,
    sin,
    first,
    second,
  }

  Model { ..bent, shear: bent.find_shear() }
}

// The tension at the wall, `right` and `down` cells from the middle of a cell.
pub fn Model.tension(self, cell: Cell, right: F64 = 0.0, down: F64 = 0.0) -> F64 {
  x = (F64(cell.column) + right - @mean_column) * @side
  y = (F64(cell.row) + down - @mean_row) * @side
  -@load * @length
    * (@sin * (x * @cos + y * @sin) / @first + @cos * (y * @cos - x * @sin) / @second)
}

const corners = [(-0.5, -0.5), (0.5, -0.5), (-0.5, 0.5), (0.5, 0.5)]

pub fn Model.stress_in(self, cell: Cell) -> F64 {
  var peak = 0.0
  for (right, down) in corners {
    peak = max(peak, @tension(cell, right: right, down: down).abs())
  }

  peak
}

// The greatest tension at any corner if `sign` is 1, or the greatest compression if it's −1.
pub fn Model.greatest(self, sign: F64) -> F64 {
  var peak = 0.0
  for cell in @cells {
    for (right, down) in corners {
      peak = max(peak, sign * @tension(cell, right: right, down: down))
    }
  }

  peak
}

pub fn Model.stress(self) -> F64 {
  var peak = 0.0
  for cell in @cells { peak = max(peak, @stress_in(cell)) }
  peak
}

// In proportion to the energy that a cell stores. Gauss's four points integrate σ² exactly.
pub fn Model.energy_in(self, cell: Cell) -> F64 {
  near = 0.5 / (3.0).sqrt()
  var energy = 0.0
  for (right, down) in [(-near, -near), (near, -near), (-near, near), (near, near)] {
    energy += @tension(cell, right: right, down: down).powi(2)
  }

  energy
}

fn Model.give(self) -> F64 { @load * @length.powi(3) / (3.0 * @modulus) }

pub fn Model.sag_from_shear(self) -> F64 { @shear * @length / (@modulus / 2.6) }

pub fn Model.sag(self) -> F64 {
  @give() * (@sin * @sin / @first + @cos * @cos / @second) + @sag_from_shear()
}

pub fn Model.drift(self) -> F64 { @give() * @sin * @cos * (1.0 / @first - 1.0 / @second) }

pub fn Model.deflection(self) -> F64 { @sag().hypot(@drift()) }

// The force in any part of the section grows from nothing at the load to its most at the wall, and
// all of it comes across the joints round that part. This makes the joints stronger until they can
// pass all the tension to the metal that's in compression.
fn Model.find_shear(self) -> F64 {
  metal = places_of(@cells)
  var forces = List.filled(span * span, 0.0), strength = 0.0
  for cell in @cells {
    forces[place(cell.column, cell.row)] = @tension(cell) * @side * @side
  }

  loop {
    part = stranded(metal, forces, strength)
    var force = 0.0, joints = 0
    for at in 0..span * span {
      if not part[at] { continue }
      force += forces[at]
      joints += steps.count(step => metal[at + step] and not part[at + step])
    }

    if joints == 0 or force / F64(joints) <= strength { return strength / (@side * @length) }
    strength = force / F64(joints)
  }
}

// Passes tension to the nearest compression, one path at a time, and returns the metal that's left
// with no way to get rid of it.
fn stranded(metal: [Bool], take forces: List<F64>, strength: F64) -> List<Bool> {
  var spare = List.filled(span * span, [strength; 4]), stuck = List.filled(span * span, false)
  var seen_on = List.filled(span * span, 0), came_by = List.filled(span * span, 0), trip = 0
  for start in 0..span * span {
    while forces[start] > 0.0 and not stuck[start] {
      trip += 1
      seen_on[start] = trip
      var reached: List<Int> = [start], done = 0
      while reached.get(done) is some(at) and forces[at] >= 0.0 {
        for way, step in steps {
          next = at + step
          if metal[next] and not stuck[next] and seen_on[next] != trip and spare[at][way] > 0.0 {
            seen_on[next] = trip
            came_by[next] = way
            reached.push(next)
          }
        }

        done += 1
      }

      end = reached.get(done) else {
        for at in reached { stuck[at] = true }
        continue
      }

      var path = List<(Int, Int)>(), at = end, amount = min(forces[start], -forces[end])
      while at != start {
        way = came_by[at]
        at -= steps[way]
        path.push((at, way))
        amount = min(amount, spare[at][way])
      }

      forces[start] -= amount
      forces[end] += amount
      for (from, way) in path {
        spare[from][way] -= amount
        spare[from + steps[way]][3 - way] += amount
      }
    }
  }

  stuck
}

// The greatest share of any of its limits that the arm uses.
pub fn Model.usage(self, job: Job) -> F64 {
  stress = max(@stress(), @shear * (3.0).sqrt())
  allowed = 1e6 * F64(job.stress_limit) / F64(megapascal)
  max(stress / allowed, @deflection() / meters(job.deflection_limit))
}
