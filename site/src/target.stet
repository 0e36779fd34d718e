// A weight to bring the arm down to. It's compared in whole numbers, so that rounding can't cost an
// arm that's exactly at its target another cut.
import big { Integer }
import ./cut { Cut }
import ./exact_units { kilogram, nanometer }
import ./job { Job }
import ./search { goes_deeper }
import ./section { Section }

pub type Target = i128 where kilogram / 1000 <= it <= 10_000 * kilogram

// In exact units, the rule is
//
//     volume / nanometer³ × density ≤ target
//
// Both sides are scaled by nanometer³, so that nothing is divided. No scaled weight leaves this
// file.
pub spec fn meets(target: Target, section: Section, job: Job) -> Bool {
  scaled_weight_of(section, job) <= scaled_target_of(target)
}

spec fn scaled_target_of(target: Target) -> Int { target * nanometer * nanometer * nanometer }

spec fn scaled_weight_of(section: Section, job: Job) -> Int {
  opaque

  section.cells.size * (job.cell_side * job.cell_side) * job.length * job.material.density
}

// How far under the target the arm is, in kilograms. It's negative if the arm is over.
pub fn kilograms_under(target: Target, section: Section, job: Job) -> F64 {
  scaled_margin(target, section, job).divide_to_float(scaled_target(kilogram))
    else panic("it's a weight")
}

fn is_light_enough(target: Target, section: Section, job: Job) -> Bool {
  claim result == meets(target, section, job)

  scaled_margin(target, section, job).sign() >= 0
}

fn scaled_margin(target: Target, section: Section, job: Job) -> Integer {
  claim result.value() == scaled_target_of(target) - scaled_weight_of(section, job)

  volume = section.area(job.cell_side).mul(Integer.from_i128(job.length))
  scaled_target(target).sub(volume.mul_int(job.material.density))
}

fn scaled_target(target: Target) -> Integer {
  claim result.value() == scaled_target_of(target)

  Integer.from_i128(target)
    .mul(Integer.from_i128(nanometer * nanometer))
    .mul(Integer.from_i128(nanometer))
}

// How many of a plan's steps it takes to meet the target, or all of them if it's out of reach. Only
// a whole step is known to fit the cutter, and to keep the wall and the mirrors.
pub fn steps_to_meet(target: Target, section: Section, job: Job, cuts: [Cut]) -> Int {
  proved require goes_deeper(cuts)
  claim 0 <= result <= cuts.size
  claim (result == 0) == (cuts.is_empty() or meets(target, section, job))
  claim if cuts.get(result - 1) is some(chosen) { is_just_enough(chosen, cuts, target, job) }

  if is_light_enough(target, section, job) { return 0 }
  first = cuts.find_where(cut => is_light_enough(target, cut.remaining, job)) else return cuts.size
  first + 1
}

// If any of the cuts meets the target, the chosen one does, and none does so with fewer cells. If
// it misses the target, it's the last of them.
pub spec fn is_just_enough(chosen: Cut, cuts: [Cut], target: Target, job: Job) -> Bool {
  opaque

  (meets(target, chosen.remaining, job) or cuts.last() == chosen) and every other in cuts {
    if meets(target, other.remaining, job) {
      meets(target, chosen.remaining, job) and chosen.removed.size <= other.removed.size
    }
  }
}
