// The cut that's on offer. It's derived from the design, so it can't be left over from an old one.
import ./bending { Arm }
import ./cut { Cut }
import ./easel
import ./planner { is_free, plan }
import ./workshop

pub live cuts =
  plan(workshop.sketch.metal, workshop.sketch.kept.cells, workshop.job, workshop.approach)

type Steps = Int where it >= 1

// How many of the plan's steps to take. None means all, however many there come to be.
var wanted_steps: Steps? = none

pub live steps = min(@wanted_steps else @cuts.size, @cuts.size)
pub live cut = @cuts.get(@steps - 1)
pub live lightened = Arm.of(@cut?.remaining else workshop.sketch.metal, workshop.job)

// The plan waits for the end of a stroke, so it isn't drawn over one that's under way.
pub live marked = if @cut is some(cut) and not easel.is_drawing { cut.removed } else { [] }

// This asks nothing of its caller, so its claims hold in every state that the page can be in.
fn hatched_cut() -> Cut? {
  // The cut on offer is for the drawing and the job that are on the page now.
  claim if @cut is some(offered) {
    offered.job == workshop.job
      and offered.is_from(workshop.sketch.metal, workshop.sketch.kept.cells)
  } else {
    @cuts.is_empty()
  }

  // It leaves the wall that's chosen now.
  claim if @cut is some(offered) {
    every cell in offered.removed {
      is_free(cell, workshop.sketch.metal, workshop.sketch.kept.cells, workshop.approach)
    }
  }

  // Whatever is hatched is that cut, on the drawing that the board shows.
  claim if not @marked.is_empty() { @cut?.removed == @marked and easel.shown == workshop.sketch }

  // The arm that's compared with the original is the one that the cut would leave.
  claim if @lightened returns arm {
    if @cut is some(offered) {
      arm?.section == offered.remaining and arm?.job == workshop.job
    }
  }

  if @marked.is_empty() { none } else { @cut }
}

pub fn set_steps(count: Steps) {
  @wanted_steps = if count < @cuts.size { count } else { none }
}

pub fn accept() {
  // Remove takes just what's hatched, and leaves an arm that's safe for the job on the page.
  claim before workshop.redraw(next) { next.is_cut_from(workshop.sketch, @marked, workshop.job) }
  claim if not (old @marked).is_empty() { workshop.redraw called }

  chosen = hatched_cut() else return
  workshop.redraw(workshop.sketch.after(chosen))
  @wanted_steps = none
}
