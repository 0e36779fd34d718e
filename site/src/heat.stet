// Colors each cell by its stress, or by the work that it does.
import ./bending { Arm }
import ./grid { Cell }

pub type Measure = stress | work

pub data Color { red: Int, green: Int, blue: Int }

// Stress runs from compression, through bare metal, to tension. Work runs from idle to busy.
table ramp(measure: Measure) -> [(Int, Int, Int); 5] {
  :stress => [(30, 104, 214), (122, 176, 236), (226, 229, 233), (247, 168, 104), (224, 72, 28)]
  :work   => [(92, 84, 150), (168, 78, 150), (230, 104, 102), (250, 168, 76), (252, 236, 140)]
}

// `level` runs from 0 at one end of the measure's ramp to 1 at the other.
pub fn Measure.color(self, level: F64) -> Color {
  stops = ramp(self)
  place = level * F64(stops.size - 1)
  index = place.to_int_clamped(0, stops.size - 2)
  (from, to, part) = (stops[index], stops[index + 1], place - F64(index))
  Color {
    red: mix(from.0, to.0, part),
    green: mix(from.1, to.1, part),
    blue: mix(from.2, to.2, part),
  }
}

fn mix(from: Int, to: Int, part: F64) -> Int {
  (F64(from) + F64(to - from) * part).round().to_int_clamped(0, 255)
}

// No stress is at the middle of the ramp, so only the greater kind reaches its end.
fn stress_level(stress: F64, peak: F64) -> F64 { (stress / peak + 1.0) / 2.0 }

// The colors for a legend, in even steps from one of its ends to the other.
pub fn strip(arm: Arm, measure: Measure, count: Int) -> List<Color> {
  ((compression, tension), peak) = (arm.stress_range(), arm.peak_stress())
  (from, to) = match measure {
    :stress => (stress_level(compression, peak), stress_level(tension, peak))
    :work => (0.0, 1.0)
  }

  List.filled_by(count, step => measure.color(from + (to - from) * F64(step) / F64(count - 1)))
}

pub data Patch { cell: Cell, color: Color }

pub fn patches(arm: Arm, measure: Measure) -> List<Patch> {
  (peak_stress, peak_work) = (arm.peak_stress(), arm.peak_work())
  arm.section.cells.map(cell => {
    level = match measure {
      :stress => stress_level(arm.stress(cell), peak_stress)
      :work => arm.pattern.work(cell) / peak_work
    }

    Patch { cell, color: measure.color(level) }
  })
}

expect Measure.stress.color(1.0) == Color { red: 224, green: 72, blue: 28 }
expect Measure.stress.color(0.125) == Color { red: 76, green: 140, blue: 225 }
