// A weight to bring the arm down to. It's compared in whole numbers, so that rounding can't cost an
// arm that's exactly at its target another cut.
import ./cut { Cut }
import ./job { Job, kilogram }
import ./section { Section }

pub type Target = i128 where kilogram / 1000 <= it <= 10_000 * kilogram

// How far under the target the arm is. It's negative if the arm is over.
pub fn margin(target: Target, section: Section, job: Job) -> i128 {
  cell_weight = i128(job.cell_side) * job.cell_side * job.length * job.material.density
  target - cell_weight * section.count()
}

// How many of a plan's steps it takes to meet the target, or all of them if it's out of reach. Only
// a whole step is known to fit the cutter, and to keep the wall and the mirrors.
pub fn steps_to_meet(target: Target, section: Section, job: Job, cuts: [Cut]) -> Int {
  if margin(target, section, job) >= 0 { return 0 }
  first = cuts.find_where(cut => margin(target, cut.remaining, job) >= 0) else return cuts.size
  first + 1
}
