import ./designs { Design }
import ./helpers { arm_of, cell, drawn, picture }
import ./planner { plan }

fn hook() -> Drawing {
  Drawing.of(drawn(["#.", "#.", "##"])).painted([cell(0, 0), cell(1, 0)], :keep)
}

test "only metal can be kept, and painting or erasing it releases it" {
  expect hook().kept.cells == [cell(0, 0)]
  expect hook().painted([cell(0, 0)], each(Ink.metal, Ink.erase)).kept.is_empty()
}

test "the original stays until the last of the metal is erased" {
  original = drawn(["###"])
  trimmed = Drawing.of(drawn(["##"]), uncut: original).painted([cell(0, 0)], :erase)
  expect trimmed.uncut == original
  expect trimmed.painted([cell(1, 0)], :erase).uncut is none
}

test "a move stops at the edge, and takes the kept cells along" {
  moved = hook().moved(99, -99)
  expect picture(moved.metal) == ["#.", "#.", "##"]
  expect moved.kept.cells == [cell(30, 0)]
}

test "a shape turns clockwise, and mirrors from left to right" {
  expect picture(hook().flipped(:quarter_turn).metal) == ["###", "#.."]
  expect picture(hook().flipped(:mirror).metal) == [".#", ".#", "##"]
  expect hook().flipped(:mirror).kept.cells == [cell(31, 0)]
}

test "a move that fits goes just as far as it's asked" {
  moved = hook().moved(4, 7).moved(-1, -2)
  expect moved.metal.cells == [cell(3, 5), cell(3, 6), cell(3, 7), cell(4, 7)]
  expect moved.kept.cells == [cell(3, 5)]
}

test "four turns or two mirrorings change nothing" (metal: List<Cell>, kept: List<Cell>) {
  drawing = Drawing.of(Section.of(metal + kept)).painted(kept, :keep)
  half_turned = drawing.flipped(:quarter_turn).flipped(:quarter_turn)
  expect half_turned.flipped(:quarter_turn).flipped(:quarter_turn) == drawing
  expect drawing.flipped(:mirror).flipped(:mirror) == drawing
}

// All that the page works out for a section, before any of it is rounded to be shown.
fn figures_of(section: Section, job: Job) -> List<F64?> {
  arm = arm_of(section, job)
  (balance, axes, end) = (Balance.of(section), arm.pattern.inertia.axes(), arm.deflection())
  (compression, tension) = arm.stress_range()
  var figures: List<F64?> = [
    balance?.from_left, balance?.from_base, axes.strong, axes.weak, axes.tilt, end.sag, end.drift,
    arm.shear(), arm.peak_stress(), compression, tension, arm.peak_work(), arm.kilograms(),
  ]
  for place in section.cells { figures.extend([arm.stress(place), arm.pattern.work(place)]) }
  figures
}

test "a move changes no figure in its last bit, as drawn or after the cut" (
  seed: u64,
  right: i8,
  down: i8,
) {
  set_time_limit(120s)
  Design { section, kept, job, approach, .. } = Design.drawn(seed)
  here = Drawing.of(section).painted(kept, :keep)
  [before, after] = [here, here.moved(right, down)].map(drawing => {
    lightest = plan(drawing.metal, drawing.kept.cells, job, approach).last()?.remaining
    (figures_of(drawing.metal, job), lightest.map(remaining => figures_of(remaining, job)))
  }) else panic("there are two")

  expect after == before
}
