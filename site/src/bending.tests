import ./agreement { agrees, check_figures, rounding }
import ./beam_model { Model }
import ./designs { Design }
import ./helpers { arm_of, bar, cell, drawn, steel_job }
import ./verdict { Verdict }

const handbook_job = steel_job(900)

// I = 30 × 60³ / 12 = 540,000 mm⁴, so PL³/3EI = 2.778 mm and Mc/I = 50 MPa. Its shear is
// 0.75 MPa, which adds 0.00975 mm.
test "a rectangular bar sags straight down, as the handbook says" {
  arm = arm_of(bar(3, 6), handbook_job)
  expect arm.sag_from_shear() is some(sag) and sag.is_near(9750.0, 1e-6)
  expect arm.deflection().sag.is_near(2_777_778.0 + 9750.0, 1.0)
  expect arm.deflection().drift == 0.0
  expect arm.peak_stress().is_near(50e6, 1.0)
  expect arm.stress(cell(1, 0)).is_near(50e6, 1.0)
  expect arm.stress(cell(1, 3)).is_near(-50e6 / 3.0, 1.0)
}

// Ixx = 307,500, Iyy = 107,500 and Ixy = 100,000 mm⁴. The worst corner is at the top right of the
// upright leg, 1.67 mm left of the balance point and 38.33 mm above it. The most shear is
// 2.157 MPa, under the leg's third cell, and adds 0.028 mm to a sag of 6.994 mm.
test "an angle drifts toward its heel" {
  arm = arm_of(drawn(["#", "#", "#", "#", "#", "####"]), handbook_job)
  expect arm.deflection().sag.is_near(7.022e6, 1e3)
  expect arm.deflection().drift.is_near(-6.506e6, 1e3)
  expect arm.peak_stress().is_near(154.35e6, 0.01e6)
  expect arm.pattern.neutral_tilt().is_near(-42.93, 0.01)
}

test "the cells' work averages to one" (first: Cell, others: List<Cell>) {
  arm = arm_of(Section.of(others).plus([first]), handbook_job)
  var total = 0.0
  for metal in arm.section.cells { total += arm.pattern.work(metal) }
  expect total.is_near(F64(arm.section.count()), 1e-6)
}

test "moving a shape changes no deflection or stress" (first: Cell, others: List<Cell>) {
  arm = arm_of(Section.of(others).plus([first]), handbook_job)
  bounds = arm.section.bounds() else panic("it's empty")
  moved =
    arm_of(arm.section.moved(-bounds.left, 31 - bounds.bottom) else panic("it fits"), handbook_job)
  expect moved.deflection() == arm.deflection()
  expect moved.section.cells.map(it => moved.stress(it))
    == arm.section.cells.map(it => arm.stress(it))
}

// Scattered cells, as above, seldom have a shear to compare.
test "moving a shape that's in one piece changes neither part of its sag" (seed: u64) {
  section = Design.drawn(seed).section
  bounds = section.bounds() else panic("it's empty")
  arm = arm_of(section, handbook_job)
  moved = arm_of(section.moved(31 - bounds.right, -bounds.top) else panic("it fits"), handbook_job)
  expect arm.sag_from_shear() is some(sag) and moved.sag_from_shear() == sag
  expect moved.deflection() == arm.deflection()
}

test "the full grid doesn't overflow" {
  expect arm_of(bar(32, 32), handbook_job).peak_stress().is_near(0.164795e6, 1.0)
}

expect Arm.of(Section.of([]), handbook_job) is none

test "the model agrees with the figures and the verdict for any design" (seed: u64) {
  Design { section, job, .. } = Design.drawn(seed)
  (arm, model) = (arm_of(section, job), Model.of(section.cells, job))
  check_figures(arm, model)
  expect (Verdict.of(arm) == :sound) == (model.usage(job) <= 1.0)

  (axes, scale) = (arm.pattern.inertia.axes(), (in_nanometers(job.cell_side) / 1e9).powi(4))
  expect agrees(axes.strong * scale, model.first, model.first)
  expect agrees(axes.weak * scale, model.second, model.first)

  peak = model.stress()
  var total_energy = 0.0
  for cell in section.cells { total_energy += model.energy_in(cell) }
  for cell in section.cells {
    work = model.energy_in(cell) * F64(section.count()) / total_energy
    expect agrees(arm.pattern.work(cell), work, 1.0 + work)
    expect agrees(arm.stress(cell).abs(), model.stress_in(cell), peak)
    expect arm.stress(cell) * model.tension(cell) >= -peak * peak * rounding
  }
}
