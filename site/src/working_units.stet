// The figures that are shown are worked out as floats, in nanometers, micronewtons, pascals and
// kilograms. These functions take an exact amount, and give it in those.
import big { Integer }
import ./exact_units { kilogram, micronewton, nanometer, pascal }

pub fn in_nanometers(length: i128) -> F64 { how_many(nanometer, length) }

pub fn in_square_nanometers(area: Integer) -> F64 {
  area.divide_to_float(Integer.from_i128(nanometer * nanometer)) else panic("it fits the grid")
}

pub fn in_micronewtons(force: i128) -> F64 { how_many(micronewton, force) }

pub fn in_pascals(stress: i128) -> F64 { how_many(pascal, stress) }

pub fn in_kilograms(weight: i128) -> F64 { how_many(kilogram, weight) }

// The whole ones are counted apart, so that a round amount comes out exactly.
fn how_many(unit: i128, amount: i128) -> F64 { F64(amount / unit) + F64(amount % unit) / F64(unit) }

// Micronewtons ÷ nanometers² × this is in pascals.
pub const working_to_pascals = 1e12

// Nanometers³ × this is in cubic meters, which a density goes by.
pub const working_to_cubic_meters = 1e-27
