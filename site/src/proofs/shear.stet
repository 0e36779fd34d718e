part of shear

proof fn worst_decides(worst: Seam, section: Section, job: Job) {
  require worst.is_worst(section.cells)

  spec moments = Moments.of(section.cells)
  claim holds(worst.pull, worst.joints, moments, job) == meets_shear_limit(section, job)

  if holds(worst.pull, worst.joints, moments, job) { unbeaten_decides(worst, section, job) }
}

proof fn unbeaten_decides(seam: Seam, section: Section, job: Job) {
  spec cells = section.cells
  spec moments = Moments.of(cells)

  require seam.joints > 0
    and seam.is_unbeaten(cells)
    and holds(seam.pull, seam.joints, moments, job)

  claim meets_shear_limit(section, job)

  prove every part: Mask {
    holds(pull_of(part, cells).abs(), joints_round(part, cells, cells), moments, job)
  } by {
    quieter_holds(
      pull_of(part, cells).abs(),
      joints_round(part, cells, cells),
      seam.pull,
      seam.joints,
      force_of(job),
      strength_of(moments, job),
    )
  }
}

proof fn needs_a_joint(seam: Seam, moments: Moments, job: Job) {
  require seam.pull > 0 and holds(seam.pull, seam.joints, moments, job)
  claim seam.joints > 0
}

// A seam that has less pull on each joint than one that holds, holds too.
proof fn quieter_holds(
  pull: Int,
  joints: Int,
  most_pull: Int,
  its_joints: Int,
  force: Int,
  strength: Int,
) {
  require pull >= 0 and joints >= 0 and its_joints > 0 and pull * its_joints <= most_pull * joints
  require 3 * squared(force * most_pull) <= squared(strength * its_joints)
  claim 3 * squared(force * pull) <= squared(strength * joints)

  product_grows(pull * its_joints, pull * its_joints, most_pull * joints, most_pull * joints)
  mul_monotonic(squared(pull * its_joints), squared(most_pull * joints), 3 * squared(force))
  mul_monotonic(3 * squared(force * most_pull), squared(strength * its_joints), squared(joints))
  prove 3 * squared(force * pull) * squared(its_joints)
    <= squared(strength * joints) * squared(its_joints)
  prove squared(its_joints) > 0
}
