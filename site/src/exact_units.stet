// The first of three systems of units. An amount is in one of them:
//
//     exact     this file            what's typed and saved, and what the limits are checked in
//     working   working_units.stet   the figures, as floats in nm, µN, Pa and kg
//     shown     units.stet           what people read, in metric or in inches
//
// Exact units are so small that any entry in range is a whole number of them, to all 17 of the
// digits that a field can read, in inch units as well as in metric. Each constant is the size of a
// familiar unit, so `2 * millimeter` is an exact amount. Saved designs rely on these sizes.
import big { Integer }

pub const nanometer: i128 = 10_000_000_000_000_000
pub const millimeter = 1_000_000 * nanometer
pub const inch = 25_400_000 * nanometer

pub const micronewton: i128 = 100_000_000_000_000_000_000_000_000
pub const newton = 1_000_000 * micronewton
pub const pound_force = newton / 10_000_000_000_000 * 44_482_216_152_605

// A square inch is 645.16 mm², so those digits are a factor here, to make a ksi a whole number.
pub const pascal: i128 = 64_516 * 100_000_000_000_000_000_000
pub const megapascal = 1_000_000 * pascal
pub const ksi = megapascal / 64_516 / 100_000_000 * 44_482_216_152_605

// The unit of weight is a cubic nanometer at 1 kg/m³.
pub const kilogram: i128 = 1_000_000_000_000_000_000_000_000_000
pub const pound = kilogram / 100_000_000 * 45_359_237

// An exact force ÷ an exact length² × this is in pascals, since 10⁻³² N on (10⁻²⁵ m)² is 10¹⁸ Pa.
//
// A modulus is in plain pascals, so the formulas for deflection need nothing more. A stress limit
// is an exact amount, so the formulas that are compared with one are multiplied by `pascal` too.
pub const exact_to_pascals = 1_000_000_000_000_000_000

// It's too large for an i128.
pub fn cube(number: i128) -> Integer {
  claim result.value() == number * number * number

  whole = Integer.from_i128(number)
  whole.mul(whole).mul(whole)
}
