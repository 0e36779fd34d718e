// Compares the page's figures with the beam model's.
import ./beam_model { Model }
import ./bending { Arm }

pub const rounding = 1e-9

pub fn agrees(figure: F64, expected: F64, scale: F64) -> Bool {
  figure.is_near(expected, scale * rounding)
}

pub fn check_figures(arm: Arm, model: Model) {
  (stress, deflection) = (model.stress(), model.deflection() * 1e9)
  expect agrees(arm.peak_stress(), stress, stress)
  expect agrees(arm.deflection().sag, model.sag() * 1e9, deflection)
  expect agrees(arm.deflection().drift, model.drift() * 1e9, deflection)
  shear = model.shear
  expect arm.shear() is some(figure) and agrees(figure, shear, shear)
  expect arm.sag_from_shear() is some(sag) and agrees(sag, model.sag_from_shear() * 1e9, deflection)
}
