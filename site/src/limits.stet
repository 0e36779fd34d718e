// The three limits together. stress_limit.stet, deflection_limit.stet and shear_limit.stet each
// start from the handbook's formula, and decide it in whole numbers of any size, so that rounding
// can never let a section through.
//
// In those files, each `scaled_` function is one side of a formula, or a factor of one. Its twin
// that ends in `_of` is the spec that it's judged by, and the two must never be merged.
import ./bending { Deflection, Pattern, pascals_per_pull }
import ./deflection_limit {
  bending_alone_is_within, deflection_is_within, is_stiff_enough_with, meets_deflection_limit,
  unbeaten_decides_deflection,
}
import ./flow { Hints }
import ./inertia { Inertia }
import ./job { Job }
import ./moments { Moments }
import ./seam { Seam, idle, most_searches }
import ./section { Section }
import ./shear_limit {
  bears_shear_across, meets_shear_limit, needs_a_joint, shear_is_within, unbeaten_decides_shear,
}
import ./stress_limit { meets_stress_limit }
import ./working_units { in_nanometers, in_pascals }

pub spec fn meets_limits(section: Section, job: Job) -> Bool {
  meets_stress_limit(section, job)
    and meets_deflection_limit(section, job)
    and meets_shear_limit(section, job)
}

// Shear counts toward its own limit and toward deflection. This decides both without finding the
// worst seam, which would be too slow for every cut that a plan tries.
pub fn copes_with_shear(section: Section, job: Job, edit hints: Hints) -> Bool {
  spec moments = Moments.of(section.cells)
  proved require bending_alone_is_within(moments, job)
  claim result == (meets_shear_limit(section, job) and meets_deflection_limit(section, job))

  pattern = Pattern.of(section)
  var safe = near_the_limit(pattern.inertia, job)
  for _ in 0..most_searches {
    // This seam keeps both limits, so the whole section does if no seam beats it.
    invariant safe.joints > 0 and shear_is_within(safe.pull, safe.joints, moments, job)
    invariant deflection_is_within(safe.pull, safe.joints, moments, job)

    busier = safe.beaten_in(section, pattern, edit hints) else {
      proof unbeaten_decides_shear(safe, section, job)
      proof unbeaten_decides_deflection(safe, section, job)
      return true
    }

    if not keeps_both_limits(busier, pattern.inertia, job) { return false }
    proof needs_a_joint(busier, moments, job)
    safe = busier

    // The next search has no strength to spare, and hints would only slow it down.
    hints = Hints()
  }

  panic("a seam can't have more joints than the grid")
}

// One joint that only just keeps both limits. Starting from there, a single search decides nearly
// every section.
fn near_the_limit(inertia: Inertia, job: Job) -> Seam {
  claim result.joints == 1 and shear_is_within(result.pull, 1, inertia.moments(), job)
  claim result == idle or deflection_is_within(result.pull, 1, inertia.moments(), job)

  shear = min(in_pascals(job.stress_limit) / (3.0).sqrt(), shear_to_spare(inertia, job))
  pull = 0.999999 * shear / pascals_per_pull(inertia, job)
  guess = Seam { pull: pull.to_int_clamped(0, 1_000_000_000_000_000), joints: 1 }
  if keeps_both_limits(guess, inertia, job) { guess } else { idle }
}

fn keeps_both_limits(seam: Seam, inertia: Inertia, job: Job) -> Bool {
  bears_shear_across(seam, inertia, job) and is_stiff_enough_with(seam, inertia, job)
}

// Roughly the shear, in pascals, that would use up all the sag that bending leaves.
fn shear_to_spare(inertia: Inertia, job: Job) -> F64 {
  bent = Deflection.from_bending(inertia, job)
  spare = (in_nanometers(job.deflection_limit).powi(2) - bent.drift.powi(2)).sqrt() - bent.sag
  spare * job.material.shear_modulus() / in_nanometers(job.length)
}
