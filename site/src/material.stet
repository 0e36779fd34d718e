// The metals that an arm can be made of.
import json { Json }
import ./exact_units { megapascal }

// These are typical handbook values. The density is in kg/m³.
pub table Material | label: Str             | modulus_gpa: Int | yield_mpa: Int | density: Int {
  aluminum_6061    | "Aluminum 6061-T6"     | 69               | 276            | 2700
  aluminum_7075    | "Aluminum 7075-T6"     | 72               | 503            | 2810
  mild_steel       | "Mild steel A36"       | 200              | 250            | 7850
  alloy_steel      | "Steel 4140, annealed" | 205              | 415            | 7850
  stainless        | "Stainless 304"        | 193              | 215            | 8000
  titanium         | "Titanium 6Al-4V"      | 114              | 880            | 4430
  brass            | "Brass 360, half hard" | 97               | 310            | 8500
}

pub Material is Json

// The moduli are in pascals.
pub fn Material.modulus(self) -> Int { @modulus_gpa * 1_000_000_000 }

pub fn Material.shear_modulus(self) -> F64 { F64(@modulus()) / 2.6 }

// This is an exact amount, like the stress limit that it's compared with.
pub fn Material.yield_stress(self) -> i128 { @yield_mpa * megapascal }
