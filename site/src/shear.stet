// Bending alone would let a web be cut as thin as you like, but the web also has to stop the metal
// above it from sliding over the metal below. This estimates that shear stress, by the usual VQ/It.
import big { Integer }
import ./bending { Pattern }
import ./grid { Cell, Mask, grid_size }
import ./inertia { Inertia }
import ./job { Job, unit_pressure }
import ./moments { Moments, squared }
import ./section { Section }
import ./statics { lever_at }

part proofs/shear

// No part of the section, whatever its shape, pulls harder than the joints round it can hold. By
// von Mises, metal yields in shear at 1/√3 of the stress that it takes in tension, so both sides
// are squared.
pub spec fn meets_shear_limit(section: Section, job: Job) -> Bool {
  cells = section.cells
  every part: Mask {
    holds(pull_of(part, cells).abs(), joints_round(part, cells, cells), Moments.of(cells), job)
  }
}

spec fn pull_of(part: Mask, cells: [Cell]) -> Int {
  cells.sum(cell => if part.has(cell) { lever_at(cells, cell, 0, 0) } else { 0 })
}

// The joints that have the part on just one side. Each belongs to the cell that's above it or to
// its left, and this counts those of `owners`.
spec fn joints_round(part: Mask, owners: [Cell], cells: [Cell]) -> Int {
  owners.sum(cell => crossing(part, cell, 1, 0, cells) + crossing(part, cell, 0, 1, cells))
}

spec fn crossing(part: Mask, cell: Cell, right: Int, down: Int, cells: [Cell]) -> Int {
  next = cell.shifted(right, down) else return 0
  if cells.has(next) and part.has(next) != part.has(cell) { 1 } else { 0 }
}

spec fn joints_under(part: [Cell], cells: [Cell], row: Int) -> Int {
  part.count(
    cell => cell.row == row and cells.any(it => it.column == cell.column and it.row == row + 1)
  )
}

spec fn pull_down_to(part: [Cell], cells: [Cell], row: Int) -> Int {
  part.sum(cell => if cell.row <= row { lever_at(cells, cell, 0, 0) } else { 0 })
}

spec fn holds(pull: Int, joints: Int, moments: Moments, job: Job) -> Bool {
  opaque

  3 * squared(force_of(job) * pull) <= squared(strength_of(moments, job) * joints)
}

spec fn force_of(job: Job) -> Int { 6 * unit_pressure * job.load }

spec fn strength_of(moments: Moments, job: Job) -> Int {
  job.stress_limit * moments.determinant() * job.cell_side * job.cell_side
}

pub fn bears_shear(section: Section, job: Job) -> Bool {
  claim result == meets_shear_limit(section, job)

  pattern = Pattern.of(section)
  seam = Seam.busiest(section, pattern)
  proof busiest_decides(seam, section, job)
  seam.bears(pattern.inertia, job)
}

// The greatest average shear stress along any horizontal grid line, in pascals.
pub fn web_shear(section: Section, job: Job) -> F64 {
  require not section.is_empty()

  pattern = Pattern.of(section)
  seam = Seam.busiest(section, pattern)
  force = 6.0 * F64(unit_pressure) * F64(job.load) * F64(seam.pull) / F64(seam.joints)
  force / (F64(pattern.inertia.determinant()) * F64(job.cell_side).powi(2))
}

// A horizontal grid line, with the pull on it and the number of joints that share that pull.
data Seam { pull: Int, joints: Int } where pull >= 0 and joints > 0

fn Seam.bears(self, inertia: Inertia, job: Job) -> Bool {
  claim result == holds(@pull, @joints, inertia.moments(), job)

  force = Integer.from_int(6 * unit_pressure).mul_int(job.load).mul_int(@pull)
  allowed = strength(inertia, job).mul_int(@joints)
  force.mul(force).mul_int(3).compare(allowed.mul(allowed)) <= 0
}

fn strength(inertia: Inertia, job: Job) -> Integer {
  claim result.value() == strength_of(inertia.moments(), job)

  Integer.from_int(job.stress_limit)
    .mul_int(inertia.determinant())
    .mul_int(job.cell_side)
    .mul_int(job.cell_side)
}

// The seam that has the most pull on each joint. If there are no joints, it has no pull.
fn Seam.busiest(section: Section, pattern: Pattern) -> Seam {
  proved require pattern == Pattern.of(section)
  spec cells = section.cells
  claim result.is_busiest(cells, grid_size)

  metal = Mask.of(section.cells)
  var pulls = [0; grid_size], joints = [0; grid_size]
  for at, cell in section.cells {
    invariant every row in 0..grid_size { joints[row] == joints_under(cells[..at], cells, row) }
    invariant every row in 0..grid_size {
      pulls[row]
        == pull_down_to(cells[..at], cells, row) - pull_down_to(cells[..at], cells, row - 1)
    }

    pulls[cell.row] += pattern.lever(cell)
    if cell.shifted(0, 1) is some(below) and metal.has(below) { joints[cell.row] += 1 }
  }

  var pull = 0, busiest = Seam { pull: 0, joints: 1 }
  for row in 0..grid_size {
    invariant pull == pull_down_to(cells, cells, row - 1)
    invariant busiest.is_busiest(cells, row)

    pull += pulls[row]

    // No section's pull reaches 10¹⁷, and a row has at most 32 joints, so these products fit.
    if joints[row] > 0 and pull.abs() * busiest.joints > busiest.pull * joints[row] {
      busiest = Seam { pull: pull.abs(), joints: joints[row] }
    }
  }

  busiest
}

// It's one of the seams under the first `rows` rows, and none of those is busier.
spec fn Seam.is_busiest(self, cells: [Cell], rows: Int) -> Bool {
  (every row in 0..rows {
    joints = joints_under(cells, cells, row)
    joints == 0 or pull_down_to(cells, cells, row).abs() * @joints <= @pull * joints
  })
    and (@pull == 0 or any row in 0..rows {
      @pull == pull_down_to(cells, cells, row).abs() and @joints == joints_under(cells, cells, row)
    })
}
