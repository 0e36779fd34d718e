import ./deflection_limit { is_stiff_enough }
import ./exact_units { megapascal, nanometer, newton, pascal }
import ./grid { Cell }
import ./helpers { arm_of, bar, can_cut, steel_job }
import ./job { DeflectionLimit, StressLimit }
import ./stress_limit { is_strong_enough }

// A steel bar of 30 × 60 mm has a stress of exactly 54 MPa here, and sags by exactly 3 mm from
// bending. Its shear of 0.81 MPa adds exactly 0.01053 mm.
const tight_job = Job { ..steel_job(972), stress_limit: 54 * megapascal }

fn is_stiff_within(deflection_limit: DeflectionLimit, section: Section, job: Job) -> Bool {
  is_stiff_enough(arm_of(section, Job { ..job, deflection_limit }))
}

test "a section that's exactly at a limit passes, and one that's the least bit over doesn't" {
  section = bar(3, 6)
  expect is_strong_enough(section, tight_job)
  expect not is_strong_enough(section, Job { ..tight_job, stress_limit: 54 * megapascal - 1 })
  expect is_stiff_within(3_010_530 * nanometer, section, tight_job)
  expect not is_stiff_within(3_010_530 * nanometer - 1, section, tight_job)
}

test "a cut may leave an arm exactly at its deflection limit, but not the least bit over" {
  (section, edge) = (bar(4, 6), bar(1, 6).cells)
  expect can_cut(section, edge, Job { ..tight_job, deflection_limit: 3_010_530 * nanometer })
  expect not can_cut(section, edge, Job {
    ..tight_job,
    deflection_limit: 3_010_530 * nanometer - 1,
  })
}

test "the verdicts agree with the figures that are shown" (first: Cell, others: List<Cell>) {
  section = Section.of(others).plus([first])
  light_job = Job { ..tight_job, load: 400 * newton }
  arm = arm_of(section, light_job)

  stress = arm.peak_stress().round().to_int_clamped()
  if StressLimit.of((stress - 1) * pascal) is some(under) {
    expect not is_strong_enough(section, Job { ..light_job, stress_limit: under })
    expect is_strong_enough(section, Job { ..light_job, stress_limit: (stress + 1) * pascal })
  }

  movement = arm.deflection().total().round().to_int_clamped()
  if DeflectionLimit.of((movement - 1) * nanometer) is some(under) {
    expect not is_stiff_within(under, section, light_job)
    expect is_stiff_within((movement + 1) * nanometer, section, light_job)
  }
}
