// What the arm is made of, what it has to carry, and how much it's allowed to give.
//
// Amounts are whole numbers of very small units. A ten-thousandth of an inch is exactly 2,540 nm,
// so sizes are exact in inches as well as in millimeters.
import json { Json }

pub const millimeter = 1_000_000
pub const newton = 1_000_000
pub const megapascal = 1_000_000

// A cubic nanometer at 1 kg/m³ is the unit of weight, so every arm weighs a whole number.
pub const kilogram: i128 = 1_000_000_000_000_000_000_000_000_000

// A micronewton on a square nanometer is this many pascals.
pub const unit_pressure = 1_000_000_000_000

// These are typical handbook values. The density is in kg/m³.
pub table Material | label: Str             | modulus_gpa: Int | yield_mpa: Int | density: Int {
  aluminum_6061    | "Aluminum 6061-T6"     | 69               | 276            | 2700
  aluminum_7075    | "Aluminum 7075-T6"     | 72               | 503            | 2810
  mild_steel       | "Mild steel A36"       | 200              | 250            | 7850
  alloy_steel      | "Steel 4140, annealed" | 205              | 415            | 7850
  stainless        | "Stainless 304"        | 193              | 215            | 8000
  titanium         | "Titanium 6Al-4V"      | 114              | 880            | 4430
  brass            | "Brass 360, half hard" | 97               | 310            | 8500
}

pub Material is Json

pub fn Material.modulus(self) -> Int { @modulus_gpa * 1000 * megapascal }

pub fn Material.shear_modulus(self) -> F64 { F64(@modulus()) / 2.6 }

pub fn Material.yield_stress(self) -> Int { @yield_mpa * megapascal }

pub type CellSide = Int where millimeter / 100 <= it <= 50 * millimeter
pub type Length = Int where millimeter <= it <= 20_000 * millimeter
pub type Load = Int where newton / 100 <= it <= 1_000_000 * newton
pub type StressLimit = Int where megapascal / 10 <= it <= 5000 * megapascal
pub type DeflectionLimit = Int where millimeter / 1000 <= it <= 1000 * millimeter

// The arm is a cantilever. One end is fixed, and the load hangs from the other.
pub data Job {
  material: Material = :aluminum_6061,
  cell_side: CellSide = 2 * millimeter,
  length: Length = 400 * millimeter,
  load: Load = 600 * newton,
  stress_limit: StressLimit = 110 * megapascal,
  deflection_limit: DeflectionLimit = millimeter,
}

pub Job is Json

// The weight of an arm that has this many cells in its section.
pub fn Job.kilograms(self, cell_count: Int) -> F64 {
  cubic_meters = F64(cell_count) * F64(@cell_side).powi(2) * F64(@length) * 1e-27
  cubic_meters * F64(@material.density)
}

// 32 × 48 × 400 mm is 614.4 cm³, at 2.7 g each.
expect Job {}.kilograms(16 * 24).is_near(1.65888, 1e-9)

// The force that moves the arm's end by a nanometer, for a second moment in cells⁴. It's 3EI/L³.
pub fn Job.spring_rate(self, second_moment: F64) -> F64 {
  rigidity = F64(@material.modulus()) * second_moment * F64(@cell_side).powi(4)
  3.0 * rigidity / (F64(@length).powi(3) * F64(unit_pressure))
}
