// What the arm is made of, what it has to carry, and how much it's allowed to give.
import json { Json }
import ./exact_units { megapascal, millimeter, newton }
import ./material { Material }
import ./old_job { OldJob }
import ./working_units { in_nanometers, working_to_cubic_meters, working_to_pascals }

// These are in exact units.
pub type CellSide = i128 where millimeter / 100 <= it <= 50 * millimeter
pub type Length = i128 where millimeter <= it <= 20_000 * millimeter
pub type Load = i128 where newton / 100 <= it <= 1_000_000 * newton
pub type StressLimit = i128 where megapascal / 10 <= it <= 5000 * megapascal
pub type DeflectionLimit = i128 where millimeter / 1000 <= it <= 1000 * millimeter

// The arm is a cantilever. One end is fixed, and the load hangs from the other.
pub data Job {
  material: Material = :aluminum_6061,
  cell_side: CellSide = 2 * millimeter,
  length: Length = 400 * millimeter,
  load: Load = 600 * newton,
  stress_limit: StressLimit = 110 * megapascal,
  deflection_limit: DeflectionLimit = millimeter,
}

pub Job is Json {
  is_saved = true
  version = 2
  fn upgrade(take old: OldJob) -> Job { old.upgraded() }
}

// The weight of an arm that has this many cells in its section.
pub fn Job.kilograms(self, cell_count: Int) -> F64 {
  cubic_meters = F64(cell_count) * in_nanometers(@cell_side).powi(2) * in_nanometers(@length)
    * working_to_cubic_meters
  cubic_meters * F64(@material.density)
}

// 32 × 48 × 400 mm is 614.4 cm³, at 2.7 g each.
expect Job {}.kilograms(16 * 24).is_near(1.65888, 1e-9)

// It's 3EI/L³, in micronewtons for each nanometer that the end moves. I is in cells⁴.
pub fn Job.spring_rate(self, second_moment: F64) -> F64 {
  rigidity = F64(@material.modulus()) * second_moment * in_nanometers(@cell_side).powi(4)
  3.0 * rigidity / (in_nanometers(@length).powi(3) * working_to_pascals)
}
