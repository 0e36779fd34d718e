// How an arm bends under its load, by the theory of unsymmetric bending:
//
//     stress = load × length × (Ixy·x − Iyy·y) / (Ixx·Iyy − Ixy²)
//     (drift, sag) = load × length³ × (−Ixy, Iyy) / (3E × (Ixx·Iyy − Ixy²))
//
// Here x runs to the right of the balance point, and y downward from it. Shear adds to the sag, by
// an estimate of its greatest stress × length / G.
import ./grid { Cell, grid_size }
import ./inertia { Inertia, column_sum, row_sum }
import ./job { Job }
import ./seam { Seam, worst_seam }
import ./section { Section }
import ./statics { lever_at }
import ./working_units { in_micronewtons, in_nanometers, working_to_pascals }

// The pattern of stress across a section, which depends only on its shape.
pub type Pattern { pub readonly inertia: Inertia, pub readonly column_sum: Int, row_sum: Int }
  // The balance point is on the grid, so no lever can overflow.
  claim 0 <= @column_sum <= grid_size * @inertia.count
    and 0 <= @row_sum <= grid_size * @inertia.count

pub fn Pattern.of(section: Section) -> Pattern {
  claim result.inertia == Inertia.of(section)
  claim every cell: Cell { result.lever(cell) == lever_at(section.cells, cell, 0, 0) }

  claim never panics

  Pattern {
    inertia: Inertia.of(section),
    column_sum: column_sum(section.cells),
    row_sum: row_sum(section.cells),
  }
}

// Ixy·x − Iyy·y at the middle of a cell, scaled to a whole number. Stress is in proportion to it.
pub fn Pattern.lever(self, cell: Cell) -> Int {
  claim never panics

  x = @inertia.count * cell.column - @column_sum
  y = @inertia.count * cell.row - @row_sum
  2 * (@inertia.product * x - @inertia.sideways * y)
}

// The size of the lever at whichever of the cell's corners is farthest from the neutral axis.
pub fn Pattern.corner_lever(self, cell: Cell) -> Int {
  claim never panics

  @lever(cell).abs() + @rise_to_corner()
}

// The most that the lever changes between the middle of a cell and a corner.
fn Pattern.rise_to_corner(self) -> Int {
  (@inertia.count * @inertia.product).abs() + (@inertia.count * @inertia.sideways).abs()
}

// The energy that a cell stores as the arm bends, where 1 is the average cell's. All cells weigh
// the same, so this is the work that it does for its weight.
pub fn Pattern.work(self, cell: Cell) -> F64 {
  (count, sideways) = (F64(@inertia.count), F64(@inertia.sideways))
  within_cell = count * count * (sideways.powi(2) + F64(@inertia.product).powi(2))
  (3.0 * F64(@lever(cell)).powi(2) + within_cell) / (sideways * F64(@inertia.determinant()))
}

// The angle of the line that has no stress, in degrees counterclockwise from the horizontal.
pub fn Pattern.neutral_tilt(self) -> F64 {
  F64(-@inertia.product).atan2(F64(@inertia.sideways)).to_degrees()
}

// How far the free end moves, in nanometers. `sag` is downward, and `drift` is to the right.
pub data Deflection { sag: F64, drift: F64 }

pub fn Deflection.total(self) -> F64 { @sag.hypot(@drift) }

pub fn Deflection.from_bending(inertia: Inertia, job: Job) -> Deflection {
  push = in_micronewtons(job.load) * in_nanometers(job.length).powi(3) * working_to_pascals
    * F64(4 * inertia.count)
  resistance =
    F64(job.material.modulus()) * F64(inertia.determinant()) * in_nanometers(job.cell_side).powi(4)
  Deflection {
    sag: push * F64(inertia.sideways) / resistance,
    drift: push * F64(-inertia.product) / resistance,
  }
}

// A section at work on a job. `seam` is where it has the most shear.
pub type Arm {
  pub readonly section: Section,
  pub readonly job: Job,
  pub readonly pattern: Pattern,
  pub readonly seam: Seam,
}
  claim not @section.is_empty() and @pattern == Pattern.of(@section)
  claim @seam.is_worst(@section.cells)

pub fn Arm.of(section: Section, job: Job) -> Arm? {
  claim if result is some(arm) {
    arm.section == section and arm.job == job
  } else {
    section.is_empty()
  }

  if section.is_empty() { return none }
  pattern = Pattern.of(section)
  Arm { section, job, pattern, seam: worst_seam(section, pattern) }
}

pub fn Arm.kilograms(self) -> F64 { @job.kilograms(@section.count()) }

// The greatest average shear stress across any seam, in pascals. It's none if some metal that's
// pulled on isn't joined to the rest.
pub fn Arm.shear(self) -> F64? {
  if @seam.joints == 0 { return none }
  F64(@seam.pull) / F64(@seam.joints) * pascals_per_pull(@pattern.inertia, @job)
}

// The shear stress that a unit of pull puts on one joint, by VQ/It.
pub fn pascals_per_pull(inertia: Inertia, job: Job) -> F64 {
  6.0 * working_to_pascals * in_micronewtons(job.load)
    / (F64(inertia.determinant()) * in_nanometers(job.cell_side).powi(2))
}

// In nanometers.
pub fn Arm.sag_from_shear(self) -> F64? {
  @shear().map(shear => shear * in_nanometers(@job.length) / @job.material.shear_modulus())
}

// Metal that isn't joined has no shear to go by, so that arm's sag is from bending alone.
pub fn Arm.deflection(self) -> Deflection {
  bent = Deflection.from_bending(@pattern.inertia, @job)
  Deflection { ..bent, sag: bent.sag + (@sag_from_shear() else 0.0) }
}

// The stress at the cell's hardest-worked corner, at the fixed end, in pascals. Tension is
// positive.
pub fn Arm.stress(self, cell: Cell) -> F64 {
  size = @stress_for(@pattern.corner_lever(cell))
  if @pattern.lever(cell) < 0 { -size } else { size }
}

// The greatest stress anywhere, whether it's tension or compression.
pub fn Arm.peak_stress(self) -> F64 {
  levers = @section.cells.map(cell => @pattern.corner_lever(cell))
  @stress_for(levers.max() else panic("an arm has some metal"))
}

// The greatest compression, which is negative, and the greatest tension. They go by the corners,
// since a cell on the line of no stress has both.
pub fn Arm.stress_range(self) -> (F64, F64) {
  levers = @section.cells.map(cell => @pattern.lever(cell))
  lowest = levers.min() else panic("an arm has some metal")
  highest = levers.max() else panic("an arm has some metal")
  (
    @stress_for(lowest - @pattern.rise_to_corner()),
    @stress_for(highest + @pattern.rise_to_corner()),
  )
}

fn Arm.stress_for(self, lever: Int) -> F64 {
  moment = in_micronewtons(@job.load) * in_nanometers(@job.length) * working_to_pascals
  6.0 * moment * F64(lever)
    / (F64(@pattern.inertia.determinant()) * in_nanometers(@job.cell_side).powi(3))
}

pub fn Arm.peak_work(self) -> F64 {
  busiest = @section.cells.max_by(cell => @pattern.lever(cell).abs())
  @pattern.work(busiest else panic("an arm has some metal"))
}
