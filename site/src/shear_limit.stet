// The limit on shear stress. Bending alone would let a web or a flange be cut as thin as you like,
// but it also has to stop the metal on one side of it from sliding over the metal on the other.
// In the whole numbers of inertia.stet and seam.stet, the handbook's VQ/It across a seam is
//
//     shear = 6 × load × pull / (side² × determinant × joints)
//
// By von Mises, metal yields in shear at 1/√3 of the stress that it takes in tension. Both the
// shear and the stress limit are scaled by that divisor, and squared, so that nothing is rounded:
//
//     3 × (6 × load × pull)² ≤ (stress limit × side² × determinant × joints)²
//
// The factors `exact_to_pascals` and `pascal` only put the left side in the limit's units.
import big { Integer }
import ./bending { Arm }
import ./exact_units { exact_to_pascals, pascal }
import ./grid { Mask }
import ./inertia { Inertia }
import ./job { Job }
import ./moments { Moments, squared }
import ./seam { Seam, joints_round, pull_of }
import ./section { Section, cell_area }

part proofs/shear_limit

// No part of the section, whatever its shape, pulls harder than the joints round it can hold.
pub spec fn meets_shear_limit(section: Section, job: Job) -> Bool {
  cells = section.cells
  every part: Mask {
    shear_is_within(
      pull_of(part, cells).abs(),
      joints_round(part, cells, cells),
      Moments.of(cells),
      job,
    )
  }
}

pub spec fn shear_is_within(pull: Int, joints: Int, moments: Moments, job: Job) -> Bool {
  opaque

  3 * squared(scaled_shear_per_pull_of(job) * pull)
    <= squared(scaled_shear_limit_of(moments, job) * joints)
}

spec fn scaled_shear_per_pull_of(job: Job) -> Int { 6 * exact_to_pascals * pascal * job.load }

// This is for each joint.
spec fn scaled_shear_limit_of(moments: Moments, job: Job) -> Int {
  job.stress_limit * moments.determinant() * job.cell_side * job.cell_side
}

pub fn bears_shear(arm: Arm) -> Bool {
  claim result == meets_shear_limit(arm.section, arm.job)
  claim if result { arm.seam.joints > 0 }

  proof worst_decides(arm.seam, arm.section, arm.job)
  bears_shear_across(arm.seam, arm.pattern.inertia, arm.job)
}

pub fn bears_shear_across(seam: Seam, inertia: Inertia, job: Job) -> Bool {
  claim result == shear_is_within(seam.pull, seam.joints, inertia.moments(), job)

  shear = scaled_shear_per_pull(job).mul_int(seam.pull)
  limit = scaled_shear_limit(inertia, job).mul_int(seam.joints)
  shear.mul(shear).mul_int(3).compare(limit.mul(limit)) <= 0
}

fn scaled_shear_per_pull(job: Job) -> Integer {
  claim result.value() == scaled_shear_per_pull_of(job)

  Integer.from_i128(job.load).mul(Integer.from_i128(pascal)).mul_int(6 * exact_to_pascals)
}

fn scaled_shear_limit(inertia: Inertia, job: Job) -> Integer {
  claim result.value() == scaled_shear_limit_of(inertia.moments(), job)

  Integer.from_i128(job.stress_limit).mul_int(inertia.determinant()).mul(cell_area(job.cell_side))
}
