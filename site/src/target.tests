import ./designs { Design }
import ./exact_units { millimeter }
import ./helpers { bar }
import ./planner { Approach, plan }

const milligram = kilogram / 1_000_000

// A cell weighs 4,320 mg, the bar has 384, and each of its 55 steps takes four.
test "the bar takes the first step that meets the target, or all of them if none does" {
  section = bar(16, 24)
  cuts = plan(section, [], Job {}, Approach {})
  steps = [1_658_880, 1_658_879, 1_400_000, 1_399_000, 1_296_000, 712_000, 708_480, 1000].map(
    weight => steps_to_meet(weight * milligram, section, Job {}, cuts)
  )
  expect steps == [0, 1, 15, 16, 21, 55, 55, 55]
  expect steps_to_meet(1_296_000 * milligram - 1, section, Job {}, cuts) == 22
  expect steps_to_meet(kilogram, section, Job {}, []) == 0
}

// An exact weight, times nanometer³.
fn scaled(weight: i128) -> Integer { Integer.from_i128(weight).mul(Integer.from_int(10).pow(48)) }

test "the margin is exact, from the lightest arm to the heaviest" {
  expect scaled_margin(1_400_000 * milligram, bar(18, 18), Job {}) == scaled(320 * milligram)

  speck = Job { cell_side: millimeter / 100, length: millimeter }
  expect scaled_margin(1000 * milligram, bar(1, 1), speck)
    == scaled(1000 * milligram - milligram * 27 / 100_000)

  // 1.6 × 1.6 × 20 m is 51.2 m³, at 8,500 kg each.
  log = Job { material: :brass, cell_side: 50 * millimeter, length: 20_000 * millimeter }
  expect scaled_margin(10_000 * kilogram, bar(32, 32), log) == scaled((10_000 - 435_200) * kilogram)
}

test "the weight that's compared with the target is the one that the page shows" (seed: u64) {
  design = Design.drawn(seed)
  weight = scaled(kilogram).sub(scaled_margin(kilogram, design.section, design.job))
  shown = design.job.kilograms(design.section.count())
  expect weight.divide_to_float(scaled(kilogram)) is some(weighed)
    and (weighed / shown).is_near(1.0, 1e-12)
}
