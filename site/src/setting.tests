// The proofs start from a Job, so these start from the figures that are typed.
import json
import ./entry { from_entry }
import ./helpers { arm_of, bar, can_cut }
import ./stress_limit { overstressed }
import ./units { Units }
import ./verdict { Verdict }

// The job comes back by way of its saved form, as it does after a reload.
fn Job.typed(self, setting: Setting, entry: F64, units: Units = :metric) -> Job {
  amount = from_entry(entry, setting.quantity, units) else panic("it's a number")
  json.decode<Job>(json.encode(setting.changed(self, amount) else panic("it's in range")))
}

// A bar has this verdict when the limit is a hair lower, and is sound at the limit itself. A cut
// may leave it in just the second case.
fn check_limit(size: (Int, Int), job: Job, setting: Setting, limit: F64, units: Units) {
  (section, wider) = (bar(size.0, size.1), bar(size.0 + 1, size.1))
  over = if setting == :stress_limit { Verdict.overstressed } else { :too_flexible }
  for (entry, verdict) in [(limit, Verdict.sound), (limit.nextafter(0.0), over)] {
    limited = job.typed(setting, entry, units: units)
    arm = arm_of(section, limited)
    expect Verdict.of(arm) == verdict
    expect overstressed(arm).size == if verdict == :overstressed { 2 * size.0 } else { 0 }
    expect can_cut(wider, wider.minus(section.cells).cells, limited) == (verdict == :sound)
  }
}

type Depth = Int where 5 <= it <= 99
type Share = Int where 1000 <= it <= 9999
type Reach = Int where 50_000_000 <= it < 100_000_000

// A square bar's stress is 6 × load × length ÷ depth³, so the load is a multiple of depth³.
test "a bar is within a stress limit that it's exactly at, and no lower one" (
  depth: Depth,
  share: Share,
  reach: Reach,
  units: Units,
) {
  (depth_places, load_places, length_places, stress_places) = if units == :inch {
    (2, 6, 7, 10)
  } else {
    (1, 7, 6, 10)
  }

  halvings = each(1, 4)
  side = F64.from_decimal(depth * (5).pow(halvings), -depth_places - halvings)
  job = Job { material: :alloy_steel }
    .typed(:deflection_limit, 1000.0)
    .typed(:cell_side, side, units: units)
    .typed(:length, F64.from_decimal(reach, -length_places), units: units)
    .typed(:load, F64.from_decimal(share * depth.pow(3), -load_places), units: units)

  (cells, stress) = ((2).pow(halvings), F64.from_decimal(6 * share * reach, -stress_places))
  check_limit((cells, cells), job, :stress_limit, stress, units)
}

// This bar deflects 0.25975 mm for each 1,000 N, or as many inches for each 25,400 N.
test "a bar is within a deflection limit that it's exactly at, and no lower one" (
  share: Share,
  units: Units,
) {
  load = F64.from_decimal(share * if units == :inch { 254 } else { 10 }, -3)
  job = Job { material: :mild_steel }
    .typed(:stress_limit, 5000.0)
    .typed(:length, 100.0)
    .typed(:load, load)
  check_limit((5, 10), job, :deflection_limit, F64.from_decimal(share * 25_975, -10), units)
}

// 250 lbf is 1,112.055403815125 N. On a 10 mm bar that's 60 mm long, 1 lbf gives 0.36 × as many
// MPa.
test "the load and the limit may be typed in different units" {
  loose = Job {}.typed(:deflection_limit, 1000.0)
  inch_bar = loose.typed(:cell_side, 3.175).typed(:length, 254.0).typed(:load, 1112.055403815125)
  check_limit((8, 8), inch_bar, :stress_limit, 15.0, :inch)
  metric_bar = loose.typed(:length, 60.0).typed(:load, 250.0, units: :inch)
  check_limit((5, 5), metric_bar, :stress_limit, 400.339945373445, :metric)
}

// The last digit is worth least at the bottom of a range.
test "every digit of an entry counts, at both ends of every range" {
  (setting, units, lowest, highest) = each(
    (Setting.cell_side, Units.metric, 0.01, 50.0),
    (Setting.cell_side, Units.inch, 0.000394, 1.968),
    (Setting.length, Units.metric, 1.0, 20_000.0),
    (Setting.length, Units.inch, 0.0394, 787.4),
    (Setting.load, Units.metric, 0.01, 1e6),
    (Setting.load, Units.inch, 0.00225, 224_808.9),
    (Setting.stress_limit, Units.metric, 0.1, 5000.0),
    (Setting.stress_limit, Units.inch, 0.01451, 725.18),
    (Setting.deflection_limit, Units.metric, 0.001, 1000.0),
    (Setting.deflection_limit, Units.inch, 0.0000394, 39.37),
  )
  var low = lowest, high = highest, amounts = List<i128>()
  for _ in 0..20 {
    for entry in [low, high] {
      amounts.push(setting.amount_in(Job {}.typed(setting, entry, units: units)))
    }

    low = low.nextafter(highest)
    high = high.nextafter(lowest)
  }

  expect Set.of(amounts).size == amounts.size
}
