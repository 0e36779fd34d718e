// How an arm stands against its job.
import ./bending { Arm }
import ./cut { is_safe }
import ./deflection_limit { is_stiff_enough }
import ./pieces { holds_together }
import ./shear_limit { bears_shear }
import ./stress_limit { is_strong_enough }

pub table Verdict | label: Str       | tone: Literal {
  in_pieces       | "In pieces"      | "warning"
  overstressed    | "Overstressed"   | "danger"
  too_flexible    | "Bends too far"  | "danger"
  too_much_shear  | "Too much shear" | "danger"
  sound           | "Within limits"  | "success"
}

pub fn Verdict.of(arm: Arm) -> Verdict {
  // The page says "Within limits" by just the rule that a suggestion has to meet.
  claim (result == :sound) == is_safe(arm.section, arm.job)

  if not holds_together(arm.section) { return :in_pieces }
  if not is_strong_enough(arm.section, arm.job) { return :overstressed }
  if not is_stiff_enough(arm) { return :too_flexible }
  if bears_shear(arm) { :sound } else { :too_much_shear }
}

// Beam theory is rough for an arm that's this short, and more of its sag comes from shear.
pub fn is_stubby(arm: Arm) -> Bool {
  bounds = arm.section.bounds() else panic("an arm has some metal")
  arm.job.length < 5 * bounds.height() * arm.job.cell_side
}
