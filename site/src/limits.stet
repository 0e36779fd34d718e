// Whether a section is within a job's limits. This is decided in whole numbers of any size, by
// multiplying out the formulas in bending.stet, so that rounding can never let a section through.
import big { Integer }
import ./bending { Pattern }
import ./grid { Cell }
import ./inertia { Inertia }
import ./job { Job, unit_pressure }
import ./section { Section }

pub spec fn meets_limits(section: Section, job: Job) -> Bool {
  meets_stress_limit(section, job) and meets_deflection_limit(Inertia.of(section), job)
}

// No corner of any cell is over the limit, in tension or in compression.
pub spec fn meets_stress_limit(section: Section, job: Job) -> Bool {
  pattern = Pattern.of(section)
  every cell in section.cells {
    every x in cell.column..=cell.column + 1 {
      every y in cell.row..=cell.row + 1 {
        bears(lever_at(pattern, x, y).abs(), pattern.inertia, job)
      }
    }
  }
}

// Ixy·x − Iyy·y where two grid lines cross, in the same scale as `Pattern.lever`.
spec fn lever_at(pattern: Pattern, x: Int, y: Int) -> Int {
  count = pattern.inertia.count
  pattern.inertia.product * (2 * count * x - 2 * pattern.column_sum - count)
    - pattern.inertia.sideways * (2 * count * y - 2 * pattern.row_sum - count)
}

spec fn bears(lever: Int, inertia: Inertia, job: Job) -> Bool {
  moment_of(job) * lever <= capacity_of(inertia, job)
}

spec fn moment_of(job: Job) -> Int { 6 * unit_pressure * job.load * job.length }

spec fn capacity_of(inertia: Inertia, job: Job) -> Int {
  cubed(job.cell_side) * inertia.determinant() * job.stress_limit
}

// The end's whole movement, its sag and drift together, is within the limit. Both sides are
// squared, to do without a square root.
pub spec fn meets_deflection_limit(inertia: Inertia, job: Job) -> Bool {
  force = push_of(inertia, job)
  squared(force * inertia.sideways) + squared(force * inertia.product)
    <= squared(allowance_of(inertia, job))
}

spec fn push_of(inertia: Inertia, job: Job) -> Int {
  cubed(job.length) * job.load * inertia.count * (4 * unit_pressure)
}

spec fn allowance_of(inertia: Inertia, job: Job) -> Int {
  cubed(job.cell_side) * job.cell_side * job.material.modulus() * inertia.determinant()
    * job.deflection_limit
}

spec fn squared(number: Int) -> Int { number * number }

spec fn cubed(number: Int) -> Int { number * number * number }

pub fn is_strong_enough(section: Section, job: Job) -> Bool {
  claim result == meets_stress_limit(section, job)

  pattern = Pattern.of(section)
  worst = section.cells.max_by(cell => pattern.corner_lever(cell)) else return true
  worst_lever = pattern.corner_lever(worst)
  proof worst_corner(pattern, worst)
  prove every cell in section.cells {
    every x in cell.column..=cell.column + 1 {
      every y in cell.row..=cell.row + 1 { lever_at(pattern, x, y).abs() <= worst_lever }
    }
  }

  moment(job).mul_int(worst_lever).compare(capacity(pattern.inertia, job)) <= 0
}

// `corner_lever` is the greatest of the levers at the cell's four corners.
proof fn worst_corner(pattern: Pattern, cell: Cell) {
  spec x = cell.column
  spec y = cell.row
  claim pattern.corner_lever(cell) == max(
    max(lever_at(pattern, x, y).abs(), lever_at(pattern, x + 1, y).abs()),
    max(lever_at(pattern, x, y + 1).abs(), lever_at(pattern, x + 1, y + 1).abs()),
  )
}

fn moment(job: Job) -> Integer {
  claim result.value() == moment_of(job)

  Integer.from_int(6 * unit_pressure).mul_int(job.load).mul_int(job.length)
}

fn capacity(inertia: Inertia, job: Job) -> Integer {
  claim result.value() == capacity_of(inertia, job)

  cube(job.cell_side).mul_int(inertia.determinant()).mul_int(job.stress_limit)
}

pub fn is_stiff_enough(inertia: Inertia, job: Job) -> Bool {
  claim result == meets_deflection_limit(inertia, job)

  force = push(inertia, job)
  is_within(
    force.mul_int(inertia.sideways),
    force.mul_int(inertia.product),
    allowance(inertia, job),
  )
}

fn is_within(sag: Integer, drift: Integer, radius: Integer) -> Bool {
  claim result == (squared(sag.value()) + squared(drift.value()) <= squared(radius.value()))

  sag.mul(sag).add(drift.mul(drift)).compare(radius.mul(radius)) <= 0
}

fn push(inertia: Inertia, job: Job) -> Integer {
  claim result.value() == push_of(inertia, job)

  cube(job.length).mul_int(job.load).mul_int(inertia.count).mul_int(4 * unit_pressure)
}

fn allowance(inertia: Inertia, job: Job) -> Integer {
  claim result.value() == allowance_of(inertia, job)

  rigidity = cube(job.cell_side).mul_int(job.cell_side).mul_int(job.material.modulus())
  rigidity.mul_int(inertia.determinant()).mul_int(job.deflection_limit)
}

fn cube(number: Int) -> Integer {
  claim result.value() == cubed(number)

  Integer.from_int(number).mul_int(number).mul_int(number)
}
