// Bending alone would let a web be cut as thin as you like, but the web also has to stop the metal
// on one side of it from sliding over the metal on the other. This estimates that shear stress, by
// the usual VQ/It, across whichever seam has the most.
import big { Integer }
import ./bending { Arm, Pattern }
import ./exact_units { exact_to_pascals, pascal }
import ./flow { Hints }
import ./grid { Mask }
import ./inertia { Inertia }
import ./job { Job }
import ./limits {
  allows, ends_within, meets_deflection_limit, shear_to_spare, unbeaten_ends_within,
}
import ./moments { Moments, squared }
import ./seam { Seam, idle, joints_round, most_searches, pull_of }
import ./section { Section, cell_area }
import ./working_units { in_micronewtons, in_nanometers, in_pascals, working_to_pascals }

part proofs/shear

// No part of the section, whatever its shape, pulls harder than the joints round it can hold. By
// von Mises, metal yields in shear at 1/√3 of the stress that it takes in tension, so both sides
// are squared.
pub spec fn meets_shear_limit(section: Section, job: Job) -> Bool {
  cells = section.cells
  every part: Mask {
    holds(pull_of(part, cells).abs(), joints_round(part, cells, cells), Moments.of(cells), job)
  }
}

spec fn holds(pull: Int, joints: Int, moments: Moments, job: Job) -> Bool {
  opaque

  3 * squared(force_of(job) * pull) <= squared(strength_of(moments, job) * joints)
}

spec fn force_of(job: Job) -> Int { 6 * exact_to_pascals * pascal * job.load }

spec fn strength_of(moments: Moments, job: Job) -> Int {
  job.stress_limit * moments.determinant() * job.cell_side * job.cell_side
}

pub fn bears_shear(arm: Arm) -> Bool {
  claim result == meets_shear_limit(arm.section, arm.job)
  claim if result { arm.seam.joints > 0 }

  proof worst_decides(arm.seam, arm.section, arm.job)
  bears(arm.seam, arm.pattern.inertia, arm.job)
}

// Shear counts toward two limits. This decides both without finding the worst seam, which would be
// too slow for every cut that a plan tries.
pub fn copes_with_shear(section: Section, job: Job, edit hints: Hints) -> Bool {
  spec moments = Moments.of(section.cells)
  proved require ends_within(0, 1, moments, job)
  claim result == (meets_shear_limit(section, job) and meets_deflection_limit(section, job))

  pattern = Pattern.of(section)
  var safe = near_the_limit(pattern.inertia, job)
  for _ in 0..most_searches {
    // This seam keeps both limits, so the whole section does if no seam beats it.
    invariant safe.joints > 0 and holds(safe.pull, safe.joints, moments, job)
    invariant ends_within(safe.pull, safe.joints, moments, job)

    busier = safe.beaten_in(section, pattern, edit hints) else {
      proof unbeaten_decides(safe, section, job)
      proof unbeaten_ends_within(safe, section, job)
      return true
    }

    if not keeps_limits(busier, pattern.inertia, job) { return false }
    proof needs_a_joint(busier, moments, job)
    safe = busier

    // The next search has no strength to spare, and hints would only slow it down.
    hints = Hints()
  }

  panic("a seam can't have more joints than the grid")
}

// The average shear stress across a seam, in pascals. It's none if the seam has no joints.
pub fn shear_across(seam: Seam, inertia: Inertia, job: Job) -> F64? {
  if seam.joints == 0 { return none }
  F64(seam.pull) / F64(seam.joints) * pascals_per_pull(inertia, job)
}

fn pascals_per_pull(inertia: Inertia, job: Job) -> F64 {
  6.0 * working_to_pascals * in_micronewtons(job.load)
    / (F64(inertia.determinant()) * in_nanometers(job.cell_side).powi(2))
}

// One joint that only just keeps both limits. Starting from there, a single search decides nearly
// every section.
fn near_the_limit(inertia: Inertia, job: Job) -> Seam {
  claim result.joints == 1 and holds(result.pull, 1, inertia.moments(), job)
  claim result == idle or ends_within(result.pull, 1, inertia.moments(), job)

  shear = min(in_pascals(job.stress_limit) / (3.0).sqrt(), shear_to_spare(inertia, job))
  pull = 0.999999 * shear / pascals_per_pull(inertia, job)
  guess = Seam { pull: pull.to_int_clamped(0, 1_000_000_000_000_000), joints: 1 }
  if keeps_limits(guess, inertia, job) { guess } else { idle }
}

fn keeps_limits(seam: Seam, inertia: Inertia, job: Job) -> Bool {
  bears(seam, inertia, job) and allows(seam, inertia, job)
}

fn bears(seam: Seam, inertia: Inertia, job: Job) -> Bool {
  claim result == holds(seam.pull, seam.joints, inertia.moments(), job)

  load = Integer.from_i128(job.load).mul(Integer.from_i128(pascal))
  force = load.mul_int(6 * exact_to_pascals).mul_int(seam.pull)
  allowed = strength(inertia, job).mul_int(seam.joints)
  force.mul(force).mul_int(3).compare(allowed.mul(allowed)) <= 0
}

fn strength(inertia: Inertia, job: Job) -> Integer {
  claim result.value() == strength_of(inertia.moments(), job)

  Integer.from_i128(job.stress_limit).mul_int(inertia.determinant()).mul(cell_area(job.cell_side))
}
