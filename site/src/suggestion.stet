// The cut that's on offer. It's derived from the design, so it can't be left over from an old one.
import ./bending { Arm }
import ./easel
import ./planner { plan }
import ./workshop

pub live cuts =
  plan(workshop.sketch.metal, workshop.sketch.kept.cells, workshop.job, workshop.approach)

// How many of the plan's steps to take. None means all, however many there come to be.
var wanted_steps: Int? = none

pub live steps = min(@wanted_steps else @cuts.size, @cuts.size)
pub live cut = @cuts.get(@steps - 1)
pub live lightened = Arm.of(@cut?.remaining else workshop.sketch.metal, workshop.job)

// The plan waits for the end of a stroke, so it isn't drawn over one that's under way.
pub live marked = if @cut is some(cut) and not easel.is_drawing { cut.removed } else { [] }

pub fn set_steps(count: Int) {
  @wanted_steps = if count < @cuts.size { count } else { none }
}

pub fn accept() {
  chosen = @cut else return
  workshop.redraw(workshop.sketch.after(chosen))
  @wanted_steps = none
}
