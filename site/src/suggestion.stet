// The cut that's on offer. It's derived from the design, so it can't be left over from an old one.
import ./bending { Arm }
import ./cut { Cut }
import ./cutter { fits_cutter }
import ./easel
import ./entry { from_entry }
import ./grid { Cell }
import ./planner { is_free, plan }
import ./target { Target, is_just_enough, meets, steps_to_meet }
import ./thickness { keeps_wall }
import ./workshop

pub live cuts =
  plan(workshop.sketch.metal, workshop.sketch.kept.cells, workshop.job, workshop.approach)

type Steps = Int where it >= 1

// How many of the plan's steps to take when there's no target. None means all, however many there
// come to be.
var wanted_steps: Steps? = none

pub live steps = if workshop.target is some(target) {
  steps_to_meet(target, workshop.sketch.metal, workshop.job, @cuts)
} else {
  min(@wanted_steps else @cuts.size, @cuts.size)
}

pub live cut = @cuts.get(@steps - 1)
pub live lightened = Arm.of(@cut?.remaining else workshop.sketch.metal, workshop.job)

// The plan waits for the end of a stroke, so it isn't drawn over one that's under way.
pub live hatched = if @cut is some(cut) and not easel.is_drawing { cut.removed } else { [] }

// This asks nothing of its caller, so its claims hold in every state that the page can be in.
fn hatched_cut() -> Cut? {
  // The cut on offer is for the drawing and the job that are on the page now.
  claim if @cut is some(offered) {
    offered.job == workshop.job
      and offered.is_from(workshop.sketch.metal, workshop.sketch.kept.cells)
  }

  // There is one unless the plan is empty, or the arm as drawn meets the target.
  spec is_light_enough =
    workshop.target is some(target) and meets(target, workshop.sketch.metal, workshop.job)
  claim (@cut is none) == (@cuts.is_empty() or is_light_enough)

  // It's just enough for the target, and with no target it's the one that the slider was set to.
  claim if @cut is some(offered) {
    if workshop.target is some(target) {
      is_just_enough(offered, @cuts, target, workshop.job)
    } else {
      offered == (@cuts.get((@wanted_steps else @cuts.size) - 1) else @cuts[@cuts.size - 1])
    }
  }

  // It leaves the wall that's chosen now.
  claim if @cut is some(offered) {
    every cell in offered.removed {
      is_free(cell, workshop.sketch.metal, workshop.sketch.kept.cells, workshop.approach)
    }
  }

  // The cutter that's chosen now fits it, and it makes no metal thinner than that wall.
  claim if @cut is some(offered) {
    fits_cutter(offered.removed, offered.remaining, workshop.approach.cutter)
      and keeps_wall(offered.removed, offered.remaining, workshop.approach.wall)
  }

  // Whatever is hatched is that cut, on the drawing that the board shows.
  claim if not @hatched.is_empty() { @cut?.removed == @hatched and easel.shown == workshop.sketch }

  // The arm that's compared with the original is the one that the cut would leave.
  claim if @lightened returns arm {
    if @cut is some(offered) {
      arm?.section == offered.remaining and arm?.job == workshop.job
    }
  }

  if @hatched.is_empty() { none } else { @cut }
}

// The slider takes over from any target.
pub fn set_steps(count: Steps) {
  @wanted_steps = if count < @cuts.size { count } else { none }
  if workshop.target is not none { workshop.set_target(none) }
}

// An empty entry goes back to all the steps. Returns false, and changes nothing, if the entry is
// out of range.
pub fn enter_target(entry: F64?) -> Bool {
  if entry is some(typed) {
    weight = from_entry(typed, :mass, workshop.units) else return false
    workshop.set_target(Target.of(weight) else return false)
  } else {
    workshop.set_target(none)
  }

  @wanted_steps = none
  true
}

// `seen` is what was hatched before Remove was pressed.
pub fn accept(seen: [Cell]) {
  // Remove takes just what's hatched, and leaves an arm that's safe for the job on the page.
  claim before workshop.redraw(next) { next.is_cut_from(workshop.sketch, @hatched, workshop.job) }

  // That's just what was seen too, or else it takes nothing. It never refuses what was seen.
  claim before workshop.redraw(next) { next.is_cut_from(workshop.sketch, seen, workshop.job) }
  claim if not (old @hatched).is_empty() and are_same(old @hatched, seen) { workshop.redraw called }

  chosen = hatched_cut() else return
  if not are_same(chosen.removed, seen) { return }
  workshop.redraw(workshop.sketch.after(chosen))
  @wanted_steps = none
}

// A new plan may come to the same cells in another order.
fn are_same(first: [Cell], second: [Cell]) -> Bool {
  claim result == every cell: Cell { first.has(cell) == second.has(cell) }

  first.all(cell => second.has(cell)) and second.all(cell => first.has(cell))
}
