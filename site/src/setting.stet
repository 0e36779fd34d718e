// The numbers of a job that people type in.
import ./job { CellSide, DeflectionLimit, Job, Length, Load, StressLimit }
import ./units { Quantity }

pub table Setting  | label: Str         | quantity: Quantity | range: Str {
  cell_side        | "Cell size"        | :length            | "0.01 to 50 mm (0.0004 to 1.96 in)"
  length           | "Length"           | :length            | "1 to 20,000 mm (0.04 to 787 in)"
  load             | "End load"         | :force             | "0.01 to 1,000,000 N (0.003 to 224,808 lbf)"
  stress_limit     | "Stress limit"     | :stress            | "0.1 to 5,000 MPa (0.015 to 725 ksi)"
  deflection_limit | "Deflection limit" | :length            | "0.001 to 1,000 mm (0.00004 to 39.3 in)"
}

pub fn Setting.amount_in(self, job: Job) -> i128 {
  match self {
    :cell_side => job.cell_side
    :length => job.length
    :load => job.load
    :stress_limit => job.stress_limit
    :deflection_limit => job.deflection_limit
  }
}

// Returns none if the amount is out of the setting's range.
pub fn Setting.changed(self, job: Job, amount: i128) -> Job? {
  match self {
    :cell_side => Job { ..job, cell_side: try CellSide.of(amount) }
    :length => Job { ..job, length: try Length.of(amount) }
    :load => Job { ..job, load: try Load.of(amount) }
    :stress_limit => Job { ..job, stress_limit: try StressLimit.of(amount) }
    :deflection_limit => Job { ..job, deflection_limit: try DeflectionLimit.of(amount) }
  }
}
