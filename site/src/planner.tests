import ./helpers { bar, cell, drawn, picture }
import ./job { megapascal, millimeter, newton }
import ./bending { Pattern }

// A solid bar of 5 × 6 cells has I = 90 cells⁴, bends by 1 mm and has a stress of 18 MPa.
const steel_job = Job {
  material: :mild_steel,
  cell_side: 10 * millimeter,
  length: 1000 * millimeter,
  load: 540 * newton,
  stress_limit: 100 * megapascal,
  deflection_limit: 123 * millimeter / 100,
}

// These shapes are only a few cells across, so they need the finest cutter and wall.
const hollowing = Approach { method: :hollow, wall: 1, cutter: 1 }
const cutting = Approach { method: :anywhere, wall: 1, cutter: 1 }

fn lightened(
  section: Section,
  approach: Approach,
  kept: List<Cell> = [],
  job: Job = steel_job,
) -> List<Text> {
  picture(plan(section, kept, job, approach).last()?.remaining else section)
}

// The tube has I = 74, and sags by 1.216 mm and 0.008 mm more from shear. The I-beam has I = 68.7,
// and sags by 1.311 mm and 0.015 mm more.
test "a bar is hollowed into a tube, or cut into an I-beam" {
  expect lightened(bar(5, 6), hollowing) == ["#####", "#...#", "#...#", "#...#", "#...#", "#####"]
  expect lightened(bar(5, 6), cutting) == ["#####", ".###.", "..#..", "..#..", ".###.", "#####"]
  looser_job = Job { ..steel_job, deflection_limit: 133 * millimeter / 100 }
  expect lightened(bar(5, 6), cutting, job: looser_job)
    == ["#####", "..#..", "..#..", "..#..", "..#..", "#####"]
}

test "a cut that bending alone would allow isn't made, if shear takes it over the limit" {
  expect lightened(bar(5, 6), hollowing, job: Job { ..steel_job, deflection_limit: 1_220_000 })
    == ["#####", "##.##", "#...#", "#...#", "##.##", "#####"]
}

// Without the six middle cells, I = 88 and the stress is 18.41 MPa.
test "the stress limit stops a cut too" {
  weak_job = Job { ..steel_job, stress_limit: 185 * megapascal / 10 }
  expect lightened(bar(5, 6), hollowing, job: weak_job)
    == ["#####", "#####", "#...#", "#...#", "#####", "#####"]
}

test "a kept cell stays, and so does something to hold it on" {
  easy_job = Job { ..steel_job, deflection_limit: 2 * millimeter }
  expect lightened(bar(5, 5), hollowing, kept: [cell(2, 2)], job: easy_job)
      .join("").bytes
      .count(it => it == '#')
    == 19
}

test "the wall is measured from the outside, so a hole can be widened" {
  easy_job = Job { ..steel_job, deflection_limit: 100 * millimeter }
  pierced = bar(7, 7).minus([cell(3, 3)])
  expect plan(pierced, [], easy_job, Approach { wall: 2 }).last()?.removed.size == 8
}

test "nothing is suggested for a section that's empty, in pieces or over a limit" {
  for section in [Section.of([]), bar(5, 6).plus([cell(9, 9)]), drawn(["#####"])] {
    expect plan(section, [], steel_job, cutting).is_empty()
  }
}

test "the last cell is never removed" {
  expect lightened(bar(3, 3), cutting, job: Job { ..steel_job, load: newton / 100 }) == ["#"]
}

test "the suggestion doesn't depend on where the shape is" {
  angle = bar(3, 9).plus(bar(8, 3).cells)
  approach = each(hollowing, cutting)
  moved = angle.moved(each(7, 24), each(0, 23)) else panic("it fits")
  expect lightened(moved, approach) == lightened(angle, approach)
  expect lightened(angle, approach) != picture(angle)
}

test "each cut goes further than the last, and none makes a symmetric arm drift" {
  cuts = plan(bar(each(6, 7), each(8, 9)), [], steel_job, each(hollowing, cutting))
  expect cuts.size > 3
  for i in 1..cuts.size {
    expect cuts[i].remaining.count() < cuts[i - 1].remaining.count()
  }

  expect cuts.all(it => Pattern.of(it.remaining).inertia.product == 0)
}

// A web of one cell would bend well enough here, but its shear would be over 78 MPa.
test "a short arm with a heavy load keeps two cells of web" {
  stubby_job = Job { ..steel_job, length: 50 * millimeter, load: 37_000 * newton }
  expect lightened(bar(5, 6), cutting, job: stubby_job)
    == ["#####", ".#.#.", ".#.#.", ".#.#.", ".#.#.", "#####"]
}

// The neck's shear is 58.2 MPa, and 57.7 is allowed. Trimming the cap would ease that.
test "nothing is suggested for an arm that has too much shear already" {
  mushroom = drawn(["#######", "...#...", "..###..", "..###..", "..###..", "..###..", "..###.."])
  stubby_job = Job { ..steel_job, length: 10 * millimeter, load: 32_000 * newton }
  expect plan(mushroom, [], stubby_job, cutting).size == 0
}

test "keeping a cell on one side of a symmetric arm doesn't make it drift" {
  tee = drawn(["#######", "#######", "..###..", "..###..", "..###..", "..###..", "..###.."])
  easy_job = Job { ..steel_job, deflection_limit: 9 * millimeter }
  cuts = plan(each(tee, bar(7, 7)), [cell(2, 2)], easy_job, cutting)
  expect cuts.size > 3
  expect cuts.count(it => Pattern.of(it.remaining).inertia.product != 0) == 0
}

// The bar has two mirrors, and the one from top to bottom leaves more that can go.
test "keeping one face of a bar doesn't keep the opposite face too" {
  expect lightened(bar(5, 6), cutting, kept: bar(1, 6).cells)
    == ["#####", "#.##.", "#....", "#....", "#.##.", "#####"]
}

// The pocket has room for 3 × 2 cells. From left to right, the kept corner's image blocks the
// cutter.
test "if one mirror leaves the cutter no room, the other is tried" {
  easy_job = Job { ..steel_job, load: newton }
  expect lightened(bar(7, 6), Approach {}, kept: [cell(2, 2)], job: easy_job)
    == ["#######", "#######", "###..##", "###..##", "#######", "#######"]
}
