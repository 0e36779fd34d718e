part of shear_limit

proof fn worst_decides(worst: Seam, section: Section, job: Job) {
  require worst.is_worst(section.cells)

  spec moments = Moments.of(section.cells)
  claim shear_is_within(worst.pull, worst.joints, moments, job) == meets_shear_limit(section, job)

  if shear_is_within(worst.pull, worst.joints, moments, job) {
    unbeaten_decides_shear(worst, section, job)
  }
}

pub proof fn unbeaten_decides_shear(seam: Seam, section: Section, job: Job) {
  spec cells = section.cells
  spec moments = Moments.of(cells)

  require seam.joints > 0
    and seam.is_unbeaten(cells)
    and shear_is_within(seam.pull, seam.joints, moments, job)

  claim meets_shear_limit(section, job)

  prove every part: Mask {
    shear_is_within(pull_of(part, cells).abs(), joints_round(part, cells, cells), moments, job)
  } by {
    quieter_shears_less(
      pull_of(part, cells).abs(),
      joints_round(part, cells, cells),
      seam.pull,
      seam.joints,
      scaled_shear_per_pull_of(job),
      scaled_shear_limit_of(moments, job),
    )
  }
}

pub proof fn needs_a_joint(seam: Seam, moments: Moments, job: Job) {
  require seam.pull > 0 and shear_is_within(seam.pull, seam.joints, moments, job)
  claim seam.joints > 0
}

// A seam that has less pull on each joint than one that's within the limit is within it too.
proof fn quieter_shears_less(
  pull: Int,
  joints: Int,
  most_pull: Int,
  its_joints: Int,
  per_pull: Int,
  limit: Int,
) {
  require pull >= 0 and joints >= 0 and its_joints > 0 and pull * its_joints <= most_pull * joints
  require 3 * squared(per_pull * most_pull) <= squared(limit * its_joints)
  claim 3 * squared(per_pull * pull) <= squared(limit * joints)

  product_grows(pull * its_joints, pull * its_joints, most_pull * joints, most_pull * joints)
  mul_monotonic(squared(pull * its_joints), squared(most_pull * joints), 3 * squared(per_pull))
  mul_monotonic(3 * squared(per_pull * most_pull), squared(limit * its_joints), squared(joints))
  prove 3 * squared(per_pull * pull) * squared(its_joints)
    <= squared(limit * joints) * squared(its_joints)
  prove squared(its_joints) > 0
}
