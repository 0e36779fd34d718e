// What the arm is made of, what it has to carry, and how much it's allowed to give.
//
// Amounts are whole numbers of units so small that any entry in range is exact, to all 17 of the
// digits that a field can read, in inch units as well as in metric. The limits are checked in
// those. The figures that are shown are worked out in nanometers, micronewtons and pascals.
import json { Json }
import ./old_job { OldJob }

pub const nanometer: i128 = 10_000_000_000_000_000
pub const millimeter = 1_000_000 * nanometer
pub const inch = 25_400_000 * nanometer

pub const micronewton: i128 = 100_000_000_000_000_000_000_000_000
pub const newton = 1_000_000 * micronewton
pub const pound_force = newton / 10_000_000_000_000 * 44_482_216_152_605

// A square inch is 645.16 mm², so those digits are a factor here, to make a ksi a whole number.
pub const pascal: i128 = 64_516 * 100_000_000_000_000_000_000
pub const megapascal = 1_000_000 * pascal
pub const ksi = megapascal / 64_516 / 100_000_000 * 44_482_216_152_605

// A cubic nanometer at 1 kg/m³ is the unit of a target weight.
pub const kilogram: i128 = 1_000_000_000_000_000_000_000_000_000

// A micronewton on a square nanometer is this many pascals.
pub const nano_pressure = 1e12

// A whole unit of force on the square of a whole unit of length is this many.
pub const unit_pressure = 1_000_000_000_000_000_000

pub fn nanometers(length: i128) -> F64 { how_many(nanometer, length) }

pub fn micronewtons(force: i128) -> F64 { how_many(micronewton, force) }

pub fn pascals(stress: i128) -> F64 { how_many(pascal, stress) }

// The whole ones are counted apart, so that a round amount comes out exactly.
fn how_many(unit: i128, amount: i128) -> F64 { F64(amount / unit) + F64(amount % unit) / F64(unit) }

// These are typical handbook values. The density is in kg/m³.
pub table Material | label: Str             | modulus_gpa: Int | yield_mpa: Int | density: Int {
  aluminum_6061    | "Aluminum 6061-T6"     | 69               | 276            | 2700
  aluminum_7075    | "Aluminum 7075-T6"     | 72               | 503            | 2810
  mild_steel       | "Mild steel A36"       | 200              | 250            | 7850
  alloy_steel      | "Steel 4140, annealed" | 205              | 415            | 7850
  stainless        | "Stainless 304"        | 193              | 215            | 8000
  titanium         | "Titanium 6Al-4V"      | 114              | 880            | 4430
  brass            | "Brass 360, half hard" | 97               | 310            | 8500
}

pub Material is Json

// The moduli are in pascals.
pub fn Material.modulus(self) -> Int { @modulus_gpa * 1_000_000_000 }

pub fn Material.shear_modulus(self) -> F64 { F64(@modulus()) / 2.6 }

pub fn Material.yield_stress(self) -> i128 { @yield_mpa * megapascal }

pub type CellSide = i128 where millimeter / 100 <= it <= 50 * millimeter
pub type Length = i128 where millimeter <= it <= 20_000 * millimeter
pub type Load = i128 where newton / 100 <= it <= 1_000_000 * newton
pub type StressLimit = i128 where megapascal / 10 <= it <= 5000 * megapascal
pub type DeflectionLimit = i128 where millimeter / 1000 <= it <= 1000 * millimeter

// The arm is a cantilever. One end is fixed, and the load hangs from the other.
pub data Job {
  material: Material = :aluminum_6061,
  cell_side: CellSide = 2 * millimeter,
  length: Length = 400 * millimeter,
  load: Load = 600 * newton,
  stress_limit: StressLimit = 110 * megapascal,
  deflection_limit: DeflectionLimit = millimeter,
}

pub Job is Json {
  is_saved = true
  version = 2
  fn upgrade(take old: OldJob) -> Job { old.upgraded() }
}

// The weight of an arm that has this many cells in its section.
pub fn Job.kilograms(self, cell_count: Int) -> F64 {
  cubic_meters = F64(cell_count) * nanometers(@cell_side).powi(2) * nanometers(@length) * 1e-27
  cubic_meters * F64(@material.density)
}

// 32 × 48 × 400 mm is 614.4 cm³, at 2.7 g each.
expect Job {}.kilograms(16 * 24).is_near(1.65888, 1e-9)

// The force that moves the arm's end by a nanometer, for a second moment in cells⁴. It's 3EI/L³.
pub fn Job.spring_rate(self, second_moment: F64) -> F64 {
  rigidity = F64(@material.modulus()) * second_moment * nanometers(@cell_side).powi(4)
  3.0 * rigidity / (nanometers(@length).powi(3) * nano_pressure)
}
