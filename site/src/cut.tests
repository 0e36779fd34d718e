import ./bending { Arm }
import ./grid { all_cells }
import ./planner { Approach, Method, plan }

data Response { stress: F64, deflection: F64 }

// A plain model in meters, newtons and pascals, which shares no formula with the page. It splits
// the load along the principal axes, and bends the arm about each one separately.
fn model(cells: [Cell], job: Job) -> Response {
  (side, length, load) = (F64(job.cell_side) / 1e9, F64(job.length) / 1e9, F64(job.load) / 1e6)
  mean_column = F64(cells.sum(it => it.column)) / F64(cells.size)
  mean_row = F64(cells.sum(it => it.row)) / F64(cells.size)
  middles =
    cells.map(it => ((F64(it.column) - mean_column) * side, (F64(it.row) - mean_row) * side))

  var spread = 0.0, skew = 0.0
  for (x, y) in middles {
    spread += x * x - y * y
    skew += 2.0 * x * y
  }

  (cos, sin) = ((skew.atan2(spread) / 2.0).cos(), (skew.atan2(spread) / 2.0).sin())

  var first = 0.0, second = 0.0
  for (x, y) in middles {
    first += ((x * cos + y * sin) * side).powi(2) + side.powi(4) / 12.0
    second += ((y * cos - x * sin) * side).powi(2) + side.powi(4) / 12.0
  }

  var peak = 0.0
  for (middle_x, middle_y) in middles {
    for (right, down) in [(-0.5, -0.5), (0.5, -0.5), (-0.5, 0.5), (0.5, 0.5)] {
      (x, y) = (middle_x + right * side, middle_y + down * side)
      peak =
        max(peak, (sin * (x * cos + y * sin) / first + cos * (y * cos - x * sin) / second).abs())
    }
  }

  give = load * length.powi(3) / (3e9 * F64(job.material.modulus_gpa))
  Response { stress: load * length * peak, deflection: give * (sin / first).hypot(cos / second) }
}

type Reach = Int where 0 <= it <= 3

test "a plain model agrees with each suggested cut, and finds it within the limits" (
  ribs: [(Reach, Reach); 6],
  method: Method,
  is_stress_tight: Bool,
) {
  // Ribs of any length stick out on each side of a spine, so the shape is uneven but in one piece.
  section = Section.of(
    all_cells.filter(
      it => ribs.get(it.row) is some((left, right)) and 3 - left <= it.column <= 5 + right
    )
  )
  loose_job = Job { cell_side: 10_000_000 }
  solid = model(section.cells, loose_job)
  job = Job {
    ..loose_job,
    stress_limit: (solid.stress * if is_stress_tight { 1.3 } else { 9.0 }).to_int_clamped(),
    deflection_limit: (
      solid.deflection * if is_stress_tight { 9e9 } else { 1.3e9 }
    ).to_int_clamped(),
  }

  cuts = plan(section, [], job, Approach { method, wall: 1 })
  expect not cuts.is_empty()
  for cut in cuts {
    expected = model(cut.remaining.cells, job)
    arm = Arm.of(cut.remaining, job) else panic("a cut leaves some metal")
    expect arm.peak_stress().is_near(expected.stress, 0.01)
    expect arm.deflection().total().is_near(expected.deflection * 1e9, 0.01)
    expect expected.stress <= F64(job.stress_limit) + 0.01
    expect expected.deflection * 1e9 <= F64(job.deflection_limit) + 0.01
  }
}
