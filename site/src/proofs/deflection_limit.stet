part of deflection_limit

pub proof fn unbeaten_decides_deflection(seam: Seam, section: Section, job: Job) {
  spec cells = section.cells
  spec moments = Moments.of(cells)

  require seam.joints > 0 and seam.is_unbeaten(cells) and bending_alone_is_within(moments, job)

  claim if deflection_is_within(seam.pull, seam.joints, moments, job) {
    meets_deflection_limit(section, job)
  }

  prove Inertia.of(section).moments() == moments
  if deflection_is_within(seam.pull, seam.joints, moments, job) {
    prove every part: Mask {
      deflection_is_within(
        pull_of(part, cells).abs(),
        joints_round(part, cells, cells),
        moments,
        job,
      )
    } by {
      quieter_deflects_less(
        pull_of(part, cells).abs(),
        joints_round(part, cells, cells),
        seam,
        moments,
        job,
      )
    }
  }
}

// Less pull on each joint means less sag, since bending and shear both move the end downward.
proof fn quieter_deflects_less(pull: Int, joints: Int, seam: Seam, moments: Moments, job: Job) {
  require pull >= 0 and joints >= 0 and seam.joints > 0 and pull * seam.joints <= seam.pull * joints
  require moments.count >= 0 and moments.sideways >= 0
  require deflection_is_within(seam.pull, seam.joints, moments, job)
  claim deflection_is_within(pull, joints, moments, job)

  spec bending = 5 * scaled_bending_of(moments, job)
  stays_in_circle(
    seam.joints,
    bending * moments.sideways * seam.joints + scaled_shear_sag_of(job) * seam.pull,
    joints,
    bending * moments.sideways * joints + scaled_shear_sag_of(job) * pull,
    bending * moments.product,
    5 * scaled_deflection_limit_of(moments, job),
  )
}

// If a sag of far / m is in the circle, then so is a smaller one of near / n.
proof fn stays_in_circle(m: Int, far: Int, n: Int, near: Int, drift: Int, radius: Int) {
  require m > 0 and n >= 0 and near >= 0 and near * m <= far * n
  require squared(far) + squared(drift * m) <= squared(radius * m)
  claim squared(near) + squared(drift * n) <= squared(radius * n)

  mul_monotonic(squared(far) + squared(drift * m), squared(radius * m), squared(n))
  prove (squared(near) + squared(drift * n)) * squared(m) <= squared(radius * n) * squared(m)
}
