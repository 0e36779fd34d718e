import ./beam_model { Model }
import ./bending { Arm }
import ./designs { Design }
import ./geometry_model { Air, Part, first_piece, folds_of, has_hole, placings }
import ./grid { Mask, all_cells }
import ./helpers { arm_of, can_cut }
import ./job { millimeter, nanometer, nanometers, newton, pascal, pascals }
import ./planner { Approach, Method, plan }
import ./stock { Stock }
import ./verdict { Verdict }

type Reach = Int where 0 <= it <= 3

test "a plain model agrees with each suggested cut, and finds it within the limits" (
  ribs: [(Reach, Reach); 6],
  method: Method,
  is_stress_tight: Bool,
) {
  // Ribs of any length stick out on each side of a spine, so the shape is uneven but in one piece.
  section = Section.of(
    all_cells.filter(
      it => ribs.get(it.row) is some((left, right)) and 3 - left <= it.column <= 5 + right
    )
  )
  loose_job = Job { cell_side: 10 * millimeter }
  solid = Model.of(section.cells, loose_job)
  job = Job {
    ..loose_job,
    stress_limit: (solid.stress() * if is_stress_tight { 1.3 } else { 9.0 }).to_int_clamped()
      * pascal,
    deflection_limit: (
      solid.deflection() * if is_stress_tight { 9e9 } else { 1.3e9 }
    ).to_int_clamped() * nanometer,
  }

  cuts = plan(section, [], job, Approach { method, wall: 1, cutter: 1 })
  expect not cuts.is_empty()
  for cut in cuts {
    expected = Model.of(cut.remaining.cells, job)
    arm = arm_of(cut.remaining, job)
    expect arm.peak_stress().is_near(expected.stress(), 0.01)
    expect arm.deflection().total().is_near(expected.deflection() * 1e9, 0.01)
    expect expected.stress() <= pascals(job.stress_limit) + 0.01
    expect expected.deflection() * 1e9 <= nanometers(job.deflection_limit) + 0.01
  }
}

const rounding = 1e-9

fn agrees(figure: F64, expected: F64, scale: F64) -> Bool {
  figure.is_near(expected, scale * rounding)
}

fn check_figures(arm: Arm, model: Model) {
  (stress, deflection) = (model.stress(), model.deflection() * 1e9)
  expect agrees(arm.peak_stress(), stress, stress)
  expect agrees(arm.deflection().sag, model.sag() * 1e9, deflection)
  expect agrees(arm.deflection().drift, model.drift() * 1e9, deflection)
  shear = model.shear
  expect arm.shear() is some(figure) and agrees(figure, shear, shear)
  expect arm.sag_from_shear() is some(sag) and agrees(sag, model.sag_from_shear() * 1e9, deflection)
}

test "the model agrees with the figures and the verdict for any design" (seed: u64) {
  Design { section, job, .. } = Design.drawn(seed)
  (arm, model) = (arm_of(section, job), Model.of(section.cells, job))
  check_figures(arm, model)
  expect (Verdict.of(arm) == :sound) == (model.usage(job) <= 1.0)

  (axes, scale) = (arm.pattern.inertia.axes(), (nanometers(job.cell_side) / 1e9).powi(4))
  expect agrees(axes.strong * scale, model.first, model.first)
  expect agrees(axes.weak * scale, model.second, model.first)

  peak = model.stress()
  var total_energy = 0.0
  for cell in section.cells { total_energy += model.energy_in(cell) }
  for cell in section.cells {
    work = model.energy_in(cell) * F64(section.count()) / total_energy
    expect agrees(arm.pattern.work(cell), work, 1.0 + work)
    expect agrees(arm.stress(cell).abs(), model.stress_in(cell), peak)
    expect arm.stress(cell) * model.tension(cell) >= -peak * peak * rounding
  }
}

test "hints that are left over from other designs don't change what's safe" (seeds: [u64; 4]) {
  var hints = Hints()
  for seed in seeds {
    Design { section, job, .. } = Design.drawn(seed)
    is_allowed = Cut.of(section, [], job, edit hints) is not none
    expect is_allowed == (Model.of(section.cells, job).usage(job) <= 1.0)
  }
}

// Returns the model of the lightest arm in the plan, if there is one.
fn check_plan(design: Design) -> Model? {
  Design { section, kept, job, approach, is_mirrored } = design
  cuts = plan(section, kept, job, approach)
  if Model.of(section.cells, job).usage(job) > 1.0 { expect cuts.is_empty() }

  var earlier = 0
  for cut in cuts {
    left = cut.remaining.cells

    // Any thin metal that's new has one of the newly removed cells on one side of it.
    part = Part.of(left)
    for cell in cut.removed[earlier..] {
      expect part.admits(approach.cutter, cell) and part.keeps_wall(approach.wall, cell)
    }

    earlier = cut.removed.size
    model = Model.of(left, job)
    check_figures(arm_of(cut.remaining, job), model)
    expect model.usage(job) <= 1.0 + rounding
    expect first_piece(left).size == left.size == section.count() - cut.removed.size
    if is_mirrored { expect agrees(model.drift(), 0.0, model.sag()) }
  }

  if can_cut(section, [], job) { check_finished(design, cuts.last()?.remaining else section) }

  deepest = try cuts.last()
  air = Air.around(section.cells)
  for cell in deepest.removed {
    expect section.has(cell) and not kept.has(cell) and not deepest.remaining.has(cell)
    if approach.method == :hollow { expect not air.is_within(approach.wall, cell) }
  }

  Model.of(deepest.remaining.cells, job)
}

// No placing of the cutter, with its mirror images, can take more.
fn check_finished(design: Design, left: Section) {
  Design { section, kept, job, approach, .. } = design
  (air, folds) = (Air.around(section.cells), folds_of(section.cells))
  free = section.cells.filter(
    it => not kept.has(it) and not (approach.method == :hollow and air.is_within(approach.wall, it))
  )

  var bites = placings(section.cells, approach.cutter, folds)
  if not folds.all(fold => fold.fits(free)) {
    for fold in folds {
      bites.extend(placings(section.cells, approach.cutter, [fold]))
    }
  }

  (metal, may_go) = (Mask.of(left.cells), Mask.of(free))
  for bite in Set.of(bites.map(cells => cells.filter(it => metal.has(it)))) {
    if bite.is_empty() or not bite.all(it => may_go.has(it)) { continue }
    rest = left.minus(bite).cells
    part = Part.of(rest)
    is_straight = folds.is_empty() or folds.any(fold => fold.fits(rest))
    expect not (is_straight
      and bite.all(it => part.keeps_wall(approach.wall, it))
      and can_cut(left, bite, job))
  }
}

test "the model finds that every cut of any design keeps all the rules" (seed: u64) {
  set_time_limit(300s)
  _ = check_plan(Design.drawn(seed))
}

test "every cut of a short, heavily loaded stock shape keeps all the rules" {
  set_time_limit(120s)
  design = Design {
    section: each(Stock.angle, Stock.tee, Stock.zed).section(),
    kept: [],
    job: Job { length: 60 * millimeter, load: 12_000 * newton },
    approach: Approach { method: each(Method.hollow, Method.anywhere), wall: 1 },
    is_mirrored: false,
  }

  expect check_plan(design) is not none
}

test "every cut of a stock shape keeps all the rules, with any cutter and wall" {
  set_time_limit(300s)
  section = each(Stock.all).section()
  (cutter, wall) = each((2, 2), (1, 2), (6, 2), (2, 4), (3, 1))
  _ = check_plan(Design {
    section,
    kept: [],
    job: Job {},
    approach: Approach { method: each(Method.all), wall, cutter },
    is_mirrored: not folds_of(section.cells).is_empty(),
  })
}

// Without this, the test of any design could pass on plans that were empty, or nowhere near a
// limit.
test "designs of every kind are cut, and each of the limits stops some" {
  set_time_limit(300s)
  var seen = Set<Text>()
  for seed in 0..40 {
    design = Design.drawn(u64(seed))
    Design { section, kept, job, approach, is_mirrored } = design
    lightest = check_plan(design) else continue
    seen.add(job.material.name)
    seen.add(approach.method.name)
    seen.add("cutter {approach.cutter}")
    seen.add("wall {approach.wall}")
    if has_hole(section.cells) { seen.add("hole") }
    if section.count() > 800 { seen.add("large") }
    if is_mirrored and kept.any(it => section.has(it)) { seen.add("mirrored and kept") }
    if lightest.stress() > 0.99 * pascals(job.stress_limit) { seen.add("stress") }
    if lightest.shear * (3.0).sqrt() > 0.95 * pascals(job.stress_limit) { seen.add("shear") }
    if lightest.deflection() * 1e9 > 0.99 * nanometers(job.deflection_limit) {
      seen.add("deflection")
    }
  }

  expect seen.keys().sorted() == [
    "alloy_steel", "aluminum_6061", "aluminum_7075", "anywhere", "brass", "cutter 1", "cutter 2",
    "cutter 3", "cutter 4", "cutter 5", "cutter 6", "deflection", "hole", "hollow", "large",
    "mild_steel", "mirrored and kept", "shear", "stainless", "stress", "titanium", "wall 1",
    "wall 2", "wall 3", "wall 4",
  ]
}
