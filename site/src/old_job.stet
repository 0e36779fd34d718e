// A job as the first version saved it, rounded to whole nanometers, micronewtons and pascals.
import json { Json }
import ./exact_units { ksi, megapascal, micronewton, nanometer, newton, pascal, pound_force }
import ./job { Job, Load, StressLimit }
import ./material { Material }

type OldCellSide = Int where 10_000 <= it <= 50_000_000
type OldLength = Int where 1_000_000 <= it <= 20_000_000_000
type OldLoad = Int where 10_000 <= it <= 1_000_000_000_000
type OldStressLimit = Int where 100_000 <= it <= 5_000_000_000
type OldDeflectionLimit = Int where 1000 <= it <= 1_000_000_000

pub data OldJob {
  material: Material = :aluminum_6061,
  cell_side: OldCellSide = 2_000_000,
  length: OldLength = 400_000_000,
  load: OldLoad = 600_000_000,
  stress_limit: OldStressLimit = 110_000_000,
  deflection_limit: OldDeflectionLimit = 1_000_000,
}

pub OldJob is Json

pub fn OldJob.upgraded(self) -> Job {
  (load, stress_limit) = (@load * micronewton, @stress_limit * pascal)
  Job {
    material: @material,
    cell_side: @cell_side * nanometer,
    length: @length * nanometer,
    load: Load.of(as_typed(load, newton, pound_force)) else load,
    stress_limit: StressLimit.of(as_typed(stress_limit, megapascal, ksi)) else stress_limit,
    deflection_limit: @deflection_limit * nanometer,
  }
}

// `as_typed` serves for both a load and a stress, so this is the size of a newton, a pound-force, a
// megapascal or a ksi. Its bounds are just the smallest and the largest of those four numbers, and
// are only there to rule out overflow and division by zero.
type UnitSize = i128 where megapascal <= it <= pound_force

// A figure in lbf or ksi wasn't saved exactly. This finds the figure with the fewest decimals, up
// to four, that would have been saved as this amount. The two differ by no more than half a
// millionth of the metric unit.
fn as_typed(amount: i128, metric_unit: UnitSize, inch_unit: UnitSize) -> i128 {
  require 0 <= amount <= 1_000_000 * newton

  for parts in [1, 10, 100, 1000, 10_000] {
    if amount % (metric_unit / parts) == 0 { return amount }
    step = inch_unit / parts
    nearest = (amount + step / 2) - (amount + step / 2) % step
    if (nearest - amount).abs() <= metric_unit / 2_000_000 { return nearest }
  }

  amount
}
