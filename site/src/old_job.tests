test "the old default job is the new one" { expect OldJob {}.upgraded() == Job {} }

test "every whole figure up to 700 comes back as it was typed, in either units" {
  (force, stress, micronewtons, pascals) =
    each((newton, megapascal, 1e6, 1e6), (pound_force, ksi, 4_448_221.6152605, 6_894_757.293168))
  for figure in 1..=700 {
    saved = OldJob {
      load: (F64(figure) * micronewtons).round().to_int_clamped(),
      stress_limit: (F64(figure) * pascals).round().to_int_clamped(),
    }

    expect saved.upgraded() == Job { load: figure * force, stress_limit: figure * stress }
  }
}

test "a figure with decimals comes back too" {
  job = OldJob { load: 1_112_059_852, stress_limit: 430_922 }.upgraded()
  expect job.load == pound_force / 1000 * 250_001 and job.stress_limit == ksi / 16
  expect OldJob { stress_limit: 19_531_250 }.upgraded().stress_limit == 19_531_250 * pascal
}

test "no saved amount changes by more than it may have been rounded" (saved: OldJob) {
  job = saved.upgraded()
  expect (job.load - saved.load * micronewton).abs() <= micronewton / 2
  expect (job.stress_limit - saved.stress_limit * pascal).abs() <= pascal / 2
  expect job.material == saved.material and job.cell_side == saved.cell_side * nanometer
  expect job.length == saved.length * nanometer
  expect job.deflection_limit == saved.deflection_limit * nanometer
}
