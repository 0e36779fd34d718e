import ./agreement { agrees, check_figures, rounding }
import ./beam_model { Model }
import ./bending { Pattern }
import ./designs { Design }
import ./exact_units { megapascal, millimeter, nanometer, newton, pascal }
import ./geometry_model { Air, Part, first_piece, folds_of, has_hole, placings }
import ./grid { Mask, all_cells }
import ./helpers { arm_of, bar, can_cut, cell, drawn, picture, steel_job }
import ./stock { Stock }
import ./working_units { in_nanometers, in_pascals }

// A solid bar of 5 × 6 cells has I = 90 cells⁴, bends by 1 mm and has a stress of 18 MPa.
const bar_job = Job {
  ..steel_job(540),
  stress_limit: 100 * megapascal,
  deflection_limit: 123 * millimeter / 100,
}

// These shapes are only a few cells across, so they need the finest cutter and wall.
const hollowing = Approach { method: :hollow, wall: 1, cutter: 1 }
const cutting = Approach { method: :anywhere, wall: 1, cutter: 1 }

fn lightened(
  section: Section,
  approach: Approach,
  kept: List<Cell> = [],
  job: Job = bar_job,
) -> List<Text> {
  picture(plan(section, kept, job, approach).last()?.remaining else section)
}

// The tube has I = 74, and sags by 1.216 mm and 0.008 mm more from shear. The I-beam has I = 68.7,
// and sags by 1.311 mm and 0.015 mm more.
test "a bar is hollowed into a tube, or cut into an I-beam" {
  expect lightened(bar(5, 6), hollowing) == ["#####", "#...#", "#...#", "#...#", "#...#", "#####"]
  expect lightened(bar(5, 6), cutting) == ["#####", ".###.", "..#..", "..#..", ".###.", "#####"]
  looser_job = Job { ..bar_job, deflection_limit: 133 * millimeter / 100 }
  expect lightened(bar(5, 6), cutting, job: looser_job)
    == ["#####", "..#..", "..#..", "..#..", "..#..", "#####"]
}

test "a cut that bending alone would allow isn't made, if shear takes it over the limit" {
  expect lightened(bar(5, 6), hollowing, job: Job {
    ..bar_job,
    deflection_limit: 122 * millimeter / 100,
  }) == ["#####", "##.##", "#...#", "#...#", "##.##", "#####"]
}

// Without the six middle cells, I = 88 and the stress is 18.41 MPa.
test "the stress limit stops a cut too" {
  weak_job = Job { ..bar_job, stress_limit: 185 * megapascal / 10 }
  expect lightened(bar(5, 6), hollowing, job: weak_job)
    == ["#####", "#####", "#...#", "#...#", "#####", "#####"]
}

test "a kept cell stays, and so does something to hold it on" {
  easy_job = Job { ..bar_job, deflection_limit: 2 * millimeter }
  expect lightened(bar(5, 5), hollowing, kept: [cell(2, 2)], job: easy_job)
      .join("").bytes
      .count(it => it == '#')
    == 19
}

test "the wall is measured from the outside, so a hole can be widened" {
  easy_job = Job { ..bar_job, deflection_limit: 100 * millimeter }
  pierced = bar(7, 7).minus([cell(3, 3)])
  expect plan(pierced, [], easy_job, Approach { wall: 2 }).last()?.removed.size == 8
}

test "nothing is suggested for a section that's empty, in pieces or over a limit" {
  for section in [Section.of([]), bar(5, 6).plus([cell(9, 9)]), drawn(["#####"])] {
    expect plan(section, [], bar_job, cutting).is_empty()
  }
}

test "the last cell is never removed" {
  expect lightened(bar(3, 3), cutting, job: Job { ..bar_job, load: newton / 100 }) == ["#"]
}

test "the suggestion doesn't depend on where the shape is" {
  angle = bar(3, 9).plus(bar(8, 3).cells)
  approach = each(hollowing, cutting)
  moved = angle.moved(each(7, 24), each(0, 23)) else panic("it fits")
  expect lightened(moved, approach) == lightened(angle, approach)
  expect lightened(angle, approach) != picture(angle)
}

test "each cut goes further than the last, and none makes a symmetric arm drift" {
  cuts = plan(bar(each(6, 7), each(8, 9)), [], bar_job, each(hollowing, cutting))
  expect cuts.size > 3
  for i in 1..cuts.size {
    expect cuts[i].remaining.count() < cuts[i - 1].remaining.count()
  }

  expect cuts.all(it => Pattern.of(it.remaining).inertia.product == 0)
}

// A web of one cell would bend well enough here, but its shear would be over 78 MPa.
test "a short arm with a heavy load keeps two cells of web" {
  stubby_job = Job { ..bar_job, length: 50 * millimeter, load: 37_000 * newton }
  expect lightened(bar(5, 6), cutting, job: stubby_job)
    == ["#####", ".#.#.", ".#.#.", ".#.#.", ".#.#.", "#####"]
}

// The neck's shear is 58.2 MPa, and 57.7 is allowed. Trimming the cap would ease that.
test "nothing is suggested for an arm that has too much shear already" {
  mushroom = drawn(["#######", "...#...", "..###..", "..###..", "..###..", "..###..", "..###.."])
  stubby_job = Job { ..bar_job, length: 10 * millimeter, load: 32_000 * newton }
  expect plan(mushroom, [], stubby_job, cutting).size == 0
}

test "keeping a cell on one side of a symmetric arm doesn't make it drift" {
  tee = drawn(["#######", "#######", "..###..", "..###..", "..###..", "..###..", "..###.."])
  easy_job = Job { ..bar_job, deflection_limit: 9 * millimeter }
  cuts = plan(each(tee, bar(7, 7)), [cell(2, 2)], easy_job, cutting)
  expect cuts.size > 3
  expect cuts.count(it => Pattern.of(it.remaining).inertia.product != 0) == 0
}

// The bar has two mirrors, and the one from top to bottom leaves more that can go.
test "keeping one face of a bar doesn't keep the opposite face too" {
  expect lightened(bar(5, 6), cutting, kept: bar(1, 6).cells)
    == ["#####", "#.##.", "#....", "#....", "#.##.", "#####"]
}

// The pocket has room for 3 × 2 cells. From left to right, the kept corner's image blocks the
// cutter.
test "if one mirror leaves the cutter no room, the other is tried" {
  easy_job = Job { ..bar_job, load: newton }
  expect lightened(bar(7, 6), Approach {}, kept: [cell(2, 2)], job: easy_job)
    == ["#######", "#######", "###..##", "###..##", "#######", "#######"]
}

fn deepest(section: Section, approach: Approach, kept: List<Cell> = [], job: Job = Job {}) -> Cut {
  plan(section, kept, job, approach).last() else panic("there's a cut")
}

// The lengths of the runs of one mark in a picture, across and down.
fn runs(section: Section, mark: u8) -> List<Int> {
  rows = picture(section).map(row => row.bytes.map(it => it))
  columns = List.filled_by(rows[0].size, at => rows.map(row => row[at]))
  other: u8 = if mark == '#' { '.' } else { '#' }
  (rows + columns)
    .flat_map(line => line.split(other).list().map(run => run.size))
    .filter(it => it > 0)
}

test "the widest cutter leaves no narrow notch in the Bar's pocket" {
  cut = deepest(Stock.bar.section(), Approach { cutter: 6 })
  expect cut.removed.size >= 200 and runs(cut.remaining, '.').all(it => it >= 6)
}

test "the thickest wall holds for the web and flanges of a Bar that's cut anywhere" {
  cut = deepest(Stock.bar.section(), Approach { method: :anywhere, wall: 4 })
  expect cut.removed.size >= 170 and runs(cut.remaining, '#').all(it => it >= 4)
}

// Whether the metal has one of these pictures anywhere in it, turned or flipped in any way.
fn has_pattern(section: Section, patterns: [Str]) -> Bool {
  rows = picture(section)
  columns = List.filled_by(rows[0].size, at => rows.map(row => row[at..at + 1]).join(""))
  for lines in [rows, rows.reversed(), columns, columns.reversed()] {
    for parts in patterns.map(pattern => pattern.split('/').list()) {
      for top in 0..lines.size - parts.size + 1 {
        for left in 0..lines[0].size - parts[0].size + 1 {
          window = lines[top..top + parts.size].map(line => line[left..left + parts[0].size])
          if window == parts { return true }
        }
      }
    }
  }

  false
}

const corner_to_corner = "#./.#"
const edge_to_edge = "##./.##"
const shared_corner_cell = "##./###/.##"

test "no cut makes a neck, and even the thinnest wall leaves no metal meeting at a corner" {
  set_time_limit(120s)
  necks = [corner_to_corner, edge_to_edge, shared_corner_cell]
  for neck in necks { expect has_pattern(drawn(neck.split('/').list()), [neck]) }

  (section, method) = (each(Stock.all).section(), each(Method.all))
  for cut in plan(section, [], Job {}, Approach { method }) {
    expect not has_pattern(cut.remaining, necks)
  }

  for cut in plan(section, [], Job {}, Approach { method, wall: 1, cutter: each(1, 2) }) {
    expect not has_pattern(cut.remaining, [corner_to_corner])
  }
}

test "a thin web that was painted stays, and doesn't stop a cut in the flanges" {
  web = bar(1, 16).moved(7, 4) else panic("it fits")
  beam = bar(15, 24).minus(bar(15, 20).minus(bar(15, 4).cells).cells).plus(web.cells)
  cut = deepest(beam, Approach { method: :anywhere }, job: Job { load: 400 * newton })
  expect cut.removed.size >= 40 and not cut.removed.any(it => web.has(it))
  expect Pattern.of(cut.remaining).inertia.product == 0
}

test "a kept cell under the Tee's flange is held by metal as thick as the wall" {
  cut = deepest(Stock.tee.section(), Approach { method: :anywhere }, kept: [cell(6, 8)])
  expect cut.removed.size >= 90 and cut.remaining.has(cell(6, 8))
  expect runs(cut.remaining, '#').all(it => it >= 2)
  expect not has_pattern(cut.remaining, [corner_to_corner, edge_to_edge, shared_corner_cell])
  expect Pattern.of(cut.remaining).inertia.product == 0
}

// The tests from here on judge every cut of a plan by the two models.

type Reach = Int where 0 <= it <= 3

test "a plain model agrees with each suggested cut, and finds it within the limits" (
  ribs: [(Reach, Reach); 6],
  method: Method,
  is_stress_tight: Bool,
) {
  // Ribs of any length stick out on each side of a spine, so the shape is uneven but in one piece.
  section = Section.of(
    all_cells.filter(
      it => ribs.get(it.row) is some((left, right)) and 3 - left <= it.column <= 5 + right
    )
  )
  loose_job = Job { cell_side: 10 * millimeter }
  solid = Model.of(section.cells, loose_job)
  job = Job {
    ..loose_job,
    stress_limit: (solid.stress() * if is_stress_tight { 1.3 } else { 9.0 }).to_int_clamped()
      * pascal,
    deflection_limit: (
      solid.deflection() * if is_stress_tight { 9e9 } else { 1.3e9 }
    ).to_int_clamped() * nanometer,
  }

  cuts = plan(section, [], job, Approach { method, wall: 1, cutter: 1 })
  expect not cuts.is_empty()
  for cut in cuts {
    expected = Model.of(cut.remaining.cells, job)
    arm = arm_of(cut.remaining, job)
    expect arm.peak_stress().is_near(expected.stress(), 0.01)
    expect arm.deflection().total().is_near(expected.deflection() * 1e9, 0.01)
    expect expected.stress() <= in_pascals(job.stress_limit) + 0.01
    expect expected.deflection() * 1e9 <= in_nanometers(job.deflection_limit) + 0.01
  }
}

// Returns the model of the lightest arm in the plan, if there is one.
fn check_plan(design: Design) -> Model? {
  Design { section, kept, job, approach, is_mirrored } = design
  cuts = plan(section, kept, job, approach)
  if Model.of(section.cells, job).usage(job) > 1.0 { expect cuts.is_empty() }

  var earlier = 0
  for cut in cuts {
    remaining = cut.remaining.cells

    // Any thin metal that's new has one of the newly removed cells on one side of it.
    part = Part.of(remaining)
    for cell in cut.removed[earlier..] {
      expect part.admits(approach.cutter, cell) and part.keeps_wall(approach.wall, cell)
    }

    earlier = cut.removed.size
    model = Model.of(remaining, job)
    check_figures(arm_of(cut.remaining, job), model)
    expect model.usage(job) <= 1.0 + rounding
    expect first_piece(remaining).size == remaining.size == section.count() - cut.removed.size
    if is_mirrored { expect agrees(model.drift(), 0.0, model.sag()) }
  }

  if can_cut(section, [], job) { check_finished(design, cuts.last()?.remaining else section) }

  deepest = try cuts.last()
  air = Air.around(section.cells)
  for cell in deepest.removed {
    expect section.has(cell) and not kept.has(cell) and not deepest.remaining.has(cell)
    if approach.method == :hollow { expect not air.is_within(approach.wall, cell) }
  }

  Model.of(deepest.remaining.cells, job)
}

// No placing of the cutter, with its mirror images, can take more.
fn check_finished(design: Design, remaining: Section) {
  Design { section, kept, job, approach, .. } = design
  (air, folds) = (Air.around(section.cells), folds_of(section.cells))
  free = section.cells.filter(
    it => not kept.has(it) and not (approach.method == :hollow and air.is_within(approach.wall, it))
  )

  var bites = placings(section.cells, approach.cutter, folds)
  if not folds.all(fold => fold.fits(free)) {
    for fold in folds {
      bites.extend(placings(section.cells, approach.cutter, [fold]))
    }
  }

  (metal, may_go) = (Mask.of(remaining.cells), Mask.of(free))
  for bite in Set.of(bites.map(cells => cells.filter(it => metal.has(it)))) {
    if bite.is_empty() or not bite.all(it => may_go.has(it)) { continue }
    rest = remaining.minus(bite).cells
    part = Part.of(rest)
    is_straight = folds.is_empty() or folds.any(fold => fold.fits(rest))
    expect not (is_straight
      and bite.all(it => part.keeps_wall(approach.wall, it))
      and can_cut(remaining, bite, job))
  }
}

test "the model finds that every cut of any design keeps all the rules" (seed: u64) {
  set_time_limit(300s)
  _ = check_plan(Design.drawn(seed))
}

test "every cut of a short, heavily loaded stock shape keeps all the rules" {
  set_time_limit(120s)
  design = Design {
    section: each(Stock.angle, Stock.tee, Stock.zed).section(),
    kept: [],
    job: Job { length: 60 * millimeter, load: 12_000 * newton },
    approach: Approach { method: each(Method.hollow, Method.anywhere), wall: 1 },
    is_mirrored: false,
  }

  expect check_plan(design) is not none
}

test "every cut of a stock shape keeps all the rules, with any cutter and wall" {
  set_time_limit(300s)
  section = each(Stock.all).section()
  (cutter, wall) = each((2, 2), (1, 2), (6, 2), (2, 4), (3, 1))
  _ = check_plan(Design {
    section,
    kept: [],
    job: Job {},
    approach: Approach { method: each(Method.all), wall, cutter },
    is_mirrored: not folds_of(section.cells).is_empty(),
  })
}

// Without this, the test of any design could pass on plans that were empty, or nowhere near a
// limit.
test "designs of every kind are cut, and each of the limits stops some" {
  set_time_limit(300s)
  var seen = Set<Text>()
  for seed in 0..40 {
    design = Design.drawn(u64(seed))
    Design { section, kept, job, approach, is_mirrored } = design
    lightest = check_plan(design) else continue
    seen.add(job.material.name)
    seen.add(approach.method.name)
    seen.add("cutter {approach.cutter}")
    seen.add("wall {approach.wall}")
    if has_hole(section.cells) { seen.add("hole") }
    if section.count() > 800 { seen.add("large") }
    if is_mirrored and kept.any(it => section.has(it)) { seen.add("mirrored and kept") }
    if lightest.stress() > 0.99 * in_pascals(job.stress_limit) { seen.add("stress") }
    if lightest.shear * (3.0).sqrt() > 0.95 * in_pascals(job.stress_limit) { seen.add("shear") }
    if lightest.deflection() * 1e9 > 0.99 * in_nanometers(job.deflection_limit) {
      seen.add("deflection")
    }
  }

  expect seen.keys().sorted() == [
    "alloy_steel", "aluminum_6061", "aluminum_7075", "anywhere", "brass", "cutter 1", "cutter 2",
    "cutter 3", "cutter 4", "cutter 5", "cutter 6", "deflection", "hole", "hollow", "large",
    "mild_steel", "mirrored and kept", "shear", "stainless", "stress", "titanium", "wall 1",
    "wall 2", "wall 3", "wall 4",
  ]
}
