// Whether a section is within a job's limits. This is decided in whole numbers of any size, by
// multiplying out the formulas in bending.stet, so that rounding can never let a section through.
// Their divisors are all positive, so that doesn't turn a comparison around.
import big { Integer }
import ./bending { Arm, Deflection, Pattern }
import ./exact_units { exact_to_pascals, pascal }
import ./grid { Cell, Mask }
import ./inertia { Inertia, determinant_is_positive }
import ./job { Job }
import ./moments { Moments, squared }
import ./seam { Seam, idle, joints_round, pull_of }
import ./section { Section, cell_area }
import ./statics { lever_at }
import ./working_units { in_nanometers }

part proofs/limits

pub spec fn meets_limits(section: Section, job: Job) -> Bool {
  meets_stress_limit(section, job) and meets_deflection_limit(section, job)
}

// No corner of any cell is over the limit, in tension or in compression.
pub spec fn meets_stress_limit(section: Section, job: Job) -> Bool {
  every cell in section.cells {
    bears(worst_corner(section.cells, cell), Moments.of(section.cells), job)
  }
}

spec fn worst_corner(cells: [Cell], cell: Cell) -> Int {
  max(
    max(lever_at(cells, cell, -1, -1).abs(), lever_at(cells, cell, 1, -1).abs()),
    max(lever_at(cells, cell, -1, 1).abs(), lever_at(cells, cell, 1, 1).abs()),
  )
}

spec fn bears(lever: Int, moments: Moments, job: Job) -> Bool {
  moment_of(job) * lever <= capacity_of(moments, job)
}

spec fn moment_of(job: Job) -> Int { 6 * exact_to_pascals * pascal * job.load * job.length }

spec fn capacity_of(moments: Moments, job: Job) -> Int {
  cubed(job.cell_side) * moments.determinant() * job.stress_limit
}

// The end stays within the limit by bending alone, and also with the sag that comes from the shear
// round any part of the section, whatever its shape.
pub spec fn meets_deflection_limit(section: Section, job: Job) -> Bool {
  cells = section.cells
  ends_within(0, 1, Moments.of(cells), job) and every part: Mask {
    ends_within(
      pull_of(part, cells).abs(),
      joints_round(part, cells, cells),
      Moments.of(cells),
      job,
    )
  }
}

// The end's whole movement is within the limit, when the shear is that of `pull` on `joints`.
// That's its sag, from bending and from shear, together with its drift. Both sides are squared, to
// do without a square root.
pub spec fn ends_within(pull: Int, joints: Int, moments: Moments, job: Job) -> Bool {
  opaque

  force = push_of(moments, job) * (5 * joints)
  squared(force * moments.sideways + slip_of(job) * pull) + squared(force * moments.product)
    <= squared(allowance_of(moments, job) * (5 * joints))
}

// Sag from shear is shear × length × 2.6 / E. This has the 13 of 13/5, and the rest is multiplied
// by the 5.
spec fn slip_of(job: Job) -> Int {
  13 * 6 * exact_to_pascals * job.load * job.length * job.cell_side * job.cell_side
}

spec fn push_of(moments: Moments, job: Job) -> Int {
  cubed(job.length) * job.load * moments.count * (4 * exact_to_pascals)
}

spec fn allowance_of(moments: Moments, job: Job) -> Int {
  cubed(job.cell_side) * job.cell_side * job.material.modulus() * moments.determinant()
    * job.deflection_limit
}

pub proof fn divisors_are_positive(section: Section, job: Job) {
  require not section.is_empty()

  spec moments = Moments.of(section.cells)
  claim capacity_of(moments, job) > 0 and allowance_of(moments, job) > 0

  determinant_is_positive(section.cells)
}

spec fn cubed(number: Int) -> Int { number * number * number }

pub fn is_strong_enough(section: Section, job: Job) -> Bool {
  claim result == meets_stress_limit(section, job)

  pattern = Pattern.of(section)
  worst = section.cells.max_by(cell => pattern.corner_lever(cell)) else return true
  worst_lever = pattern.corner_lever(worst)
  prove every cell in section.cells {
    pattern.corner_lever(cell) == worst_corner(section.cells, cell)
  } by {
    finds_worst_corner(section, cell)
  }

  // A smaller lever is borne if the worst one is.
  prove every cell in section.cells {
    moment_of(job) * worst_corner(section.cells, cell) <= moment_of(job) * worst_lever
  } by {
    mul_monotonic(worst_corner(section.cells, cell), worst_lever, moment_of(job))
  }

  moment(job).mul_int(worst_lever).compare(capacity(pattern.inertia, job)) <= 0
}

// The cells to mark. They go by the same whole numbers as the verdict, so the two can't disagree.
pub fn overstressed(arm: Arm) -> List<Cell> {
  spec cells = arm.section.cells
  claim every cell in result { cells.has(cell) }
  claim every cell in cells {
    result.has(cell) == not bears(worst_corner(cells, cell), Moments.of(cells), arm.job)
  }

  greatest = greatest_lever(arm.pattern.inertia, arm.job)
  prove every cell in cells { arm.pattern.corner_lever(cell) == worst_corner(cells, cell) }

  arm.section.cells.filter(cell => greatest is some(most) and arm.pattern.corner_lever(cell) > most)
}

// The greatest lever that the job's limit allows. It's none if that's more than any Int.
fn greatest_lever(inertia: Inertia, job: Job) -> Int? {
  proved require inertia.count > 0
  claim every lever: Int {
    if lever <= Int.max_value() {
      bears(lever, inertia.moments(), job) == (lever <= (result else lever))
    }
  }

  share = capacity(inertia, job).div_rem_floor(moment(job)) else panic("there's a load")
  share.quotient.to_int()
}

proof fn finds_worst_corner(section: Section, cell: Cell) {
  claim Pattern.of(section).corner_lever(cell) == worst_corner(section.cells, cell)
}

fn moment(job: Job) -> Integer {
  claim result.value() == moment_of(job)

  Integer.from_i128(job.load)
    .mul(Integer.from_i128(job.length))
    .mul(Integer.from_i128(pascal))
    .mul_int(6 * exact_to_pascals)
}

fn capacity(inertia: Inertia, job: Job) -> Integer {
  claim result.value() == capacity_of(inertia.moments(), job)

  cube(job.cell_side).mul_int(inertia.determinant()).mul(Integer.from_i128(job.stress_limit))
}

// If some metal isn't joined on, this goes by bending alone, as the deflection that's shown does.
pub fn is_stiff_enough(arm: Arm) -> Bool {
  claim if arm.seam.joints > 0 {
    result == meets_deflection_limit(arm.section, arm.job)
  } else {
    result == ends_within(0, 1, Moments.of(arm.section.cells), arm.job)
  }

  if not allows(idle, arm.pattern.inertia, arm.job) { return false }
  if arm.seam.joints == 0 { return true }
  proof unbeaten_ends_within(arm.seam, arm.section, arm.job)
  allows(arm.seam, arm.pattern.inertia, arm.job)
}

// Roughly the shear, in pascals, that would use up all the sag that bending leaves.
pub fn shear_to_spare(inertia: Inertia, job: Job) -> F64 {
  bent = Deflection.from_bending(inertia, job)
  spare = (in_nanometers(job.deflection_limit).powi(2) - bent.drift.powi(2)).sqrt() - bent.sag
  spare * job.material.shear_modulus() / in_nanometers(job.length)
}

// Whether the end would be within the limit, if this seam had the most shear.
pub fn allows(seam: Seam, inertia: Inertia, job: Job) -> Bool {
  claim result == ends_within(seam.pull, seam.joints, inertia.moments(), job)

  force = push(inertia, job).mul_int(5 * seam.joints)
  is_within(
    force.mul_int(inertia.sideways).add(slip(job).mul_int(seam.pull)),
    force.mul_int(inertia.product),
    allowance(inertia, job).mul_int(5 * seam.joints),
  )
}

fn is_within(sag: Integer, drift: Integer, radius: Integer) -> Bool {
  claim result == (squared(sag.value()) + squared(drift.value()) <= squared(radius.value()))

  // The numbers are long, so they're only squared if their sum doesn't settle it.
  if sag.abs().add(drift.abs()).compare(radius) <= 0 { return true }
  sag.mul(sag).add(drift.mul(drift)).compare(radius.mul(radius)) <= 0
}

fn push(inertia: Inertia, job: Job) -> Integer {
  claim result.value() == push_of(inertia.moments(), job)

  cube(job.length)
    .mul(Integer.from_i128(job.load))
    .mul_int(inertia.count)
    .mul_int(4 * exact_to_pascals)
}

fn slip(job: Job) -> Integer {
  claim result.value() == slip_of(job)

  load = Integer.from_i128(job.load).mul_int(6 * exact_to_pascals).mul_int(13)
  load.mul(Integer.from_i128(job.length)).mul(cell_area(job.cell_side))
}

fn allowance(inertia: Inertia, job: Job) -> Integer {
  claim result.value() == allowance_of(inertia.moments(), job)

  area = cell_area(job.cell_side)
  rigidity = area.mul(area).mul_int(job.material.modulus())
  rigidity.mul_int(inertia.determinant()).mul(Integer.from_i128(job.deflection_limit))
}

fn cube(number: i128) -> Integer {
  claim result.value() == cubed(number)

  whole = Integer.from_i128(number)
  whole.mul(whole).mul(whole)
}
