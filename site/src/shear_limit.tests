import ./exact_units { millimeter, newton }
import ./grid { Cell }
import ./helpers { arm_of, bar, can_cut, drawn }
import ./pieces { holds_together }

const heavy_job = Job { cell_side: 10 * millimeter, load: 37_000 * newton }

fn shear_in(section: Section, job: Job) -> F64 {
  arm_of(section, job).shear() else panic("it's in pieces")
}

test "a rectangle's peak shear is one and a half times its average" {
  expect shear_in(bar(5, 6), heavy_job).is_near(18.5e6, 1.0)
  expect bears_shear(arm_of(bar(5, 6), heavy_job))
}

// Q = 500 × 25 + 200 × 10 = 14,500 mm³, I = 686,667 mm⁴ and t = 10 mm.
test "an I-beam's web takes VQ/It" {
  beam = drawn(["#####", "..#..", "..#..", "..#..", "..#..", "#####"])
  expect shear_in(beam, heavy_job).is_near(78.13e6, 0.01e6)
  expect not bears_shear(arm_of(beam, heavy_job))
}

// Three or five joints cross each grid line, but the fins are dead ends, so the web takes it all.
// Q = 27,000 + 4,000 + 3,000 mm³ for a flange, its fins and half the web, and I = 1,992,500 mm⁴.
test "a fin that hangs from one flange doesn't share the web's shear" {
  finned = drawn([
    "#########",
    "..#.#.#..",
    "#.#.#.#.#",
    "#.#.#.#.#",
    "#.#.#.#.#",
    "#...#...#",
    "#########",
  ])
  stubby_job = Job { ..heavy_job, length: 50 * millimeter, load: 50_000 * newton }
  expect not can_cut(bar(9, 7), bar(9, 7).minus(finned.cells).cells, stubby_job)
  expect shear_in(finned, stubby_job).is_near(85.32e6, 0.01e6)
}

// Half a flange hangs on one joint, which no horizontal line crosses. Its Q is 6 × 100 × 20 mm³,
// and I = 2 × 1,600 × 20² + 2 × 400 × 10² + 44 × 10⁴ / 12 mm⁴. The web has 36,000 mm³ on four
// joints.
test "a thin flange can have more shear than the web" {
  beam = drawn([
    "################",
    "......####......",
    "......####......",
    "......####......",
    "################",
  ])
  expect shear_in(beam, heavy_job).is_near(31.79e6, 0.01e6)
}

test "any metal at all has a shear, or else is in pieces" (cells: List<Cell>, is_inverted: Bool) {
  section = if is_inverted { Section.of(cells).inverse() } else { Section.of(cells) }
  if section.is_empty() { return }
  shear = arm_of(section, heavy_job).shear()
  expect shear is not none or not holds_together(section)
  expect bears_shear(arm_of(section, heavy_job))
    == (shear is some(it) and it * (3.0).sqrt() <= 110e6)
}

// 18.5 MPa × √3 is 32,042,939.9 Pa.
test "the shear limit is kept to the pascal" {
  expect bears_shear(arm_of(bar(5, 6), Job { ..heavy_job, stress_limit: 32_042_940 * pascal }))
  expect not bears_shear(arm_of(bar(5, 6), Job { ..heavy_job, stress_limit: 32_042_939 * pascal }))

  stub = Job { ..heavy_job, length: 10 * millimeter }
  expect can_cut(bar(5, 6), [], Job { ..stub, stress_limit: 32_042_940 * pascal })
  expect not can_cut(bar(5, 6), [], Job { ..stub, stress_limit: 32_042_939 * pascal })
}

test "a single row has no web to shear" {
  expect arm_of(bar(5, 1), heavy_job).shear() == 0.0 and bears_shear(arm_of(bar(5, 1), heavy_job))
}
