// Designs for tests, of any size on the grid, with holes and kept cells, and for any job.
import random
import ./beam_model { Model }
import ./exact_units { micronewton, nanometer, newton, pascal }
import ./geometry_model { first_piece }
import ./grid { Cell, all_cells }
import ./job { Job }
import ./material { Material }
import ./planner { Approach, Method }
import ./section { Section }

pub data Design {
  section: Section,
  kept: List<Cell>,
  job: Job,
  approach: Approach,
  is_mirrored: Bool,
}

pub fn Design.drawn(seed: u64) -> Design {
  var rng = random.new(seed)
  (width, height) = (min(4 + rng.below(36), 32), min(4 + rng.below(36), 32))
  var gaps = List<Cell>()
  for _ in 0..rng.below(7) { gaps.extend(patch(edit rng, width, height)) }

  mirror = rng.below(4)
  if mirror == 0 {
    gaps.extend(gaps.map(it => Cell { ..it, column: width - 1 - it.column }))
  }

  if mirror == 1 {
    gaps.extend(gaps.map(it => Cell { ..it, row: height - 1 - it.row }))
  }

  metal = Section.of(all_cells.filter(it => it.column < width and it.row < height)).minus(gaps)
  piece = first_piece(metal.cells)
  if piece.size * 2 <= width * height { return Design.drawn(rng.next()) }

  var kept = List<Cell>()
  for _ in 0..rng.below(4) { kept.extend(patch(edit rng, width, height)) }

  (right, down) = (rng.below(33 - width), rng.below(33 - height))
  Design {
    section: Section.of(piece).moved(right, down) else panic("it fits"),
    kept: kept.filter_map(it => it.shifted(right, down)),
    job: job_for(piece, height, edit rng),
    approach: Approach {
      method: Method.all[rng.below(2)],
      wall: 1 + rng.below(4),
      cutter: 1 + rng.below(6),
    },
    is_mirrored: mirror < 2,
  }
}

// A small box of cells, which is a hole if it's in the middle, and a notch if it's at the side.
fn patch(edit rng: random.Rng, width: Int, height: Int) -> List<Cell> {
  (left, top) = (rng.below(width), rng.below(height))
  (right, bottom) =
    (min(left + rng.below(width / 2), width - 1), min(top + rng.below(height / 2), height - 1))
  all_cells.filter(it => left <= it.column <= right and top <= it.row <= bottom)
}

// The arm runs from a stub, where shear matters most, to a long rod. Each limit runs from a little
// less than the arm needs to three times that.
fn job_for(cells: [Cell], height: Int, edit rng: random.Rng) -> Job {
  cell_side = between(edit rng, 1e4, 5e7)
  length = between(edit rng, 0.1, 100.0) * F64(height) * cell_side
  trial = Job {
    material: Material.all[rng.below(Material.all.size)],
    cell_side: cell_side.to_int_clamped(10_000, 50_000_000) * nanometer,
    length: length.to_int_clamped(1_000_000, 20_000_000_000) * nanometer,
    load: newton,
  }

  load = 1e6 * between(edit rng, 1e6, 5e8) / Model.of(cells, trial).stress()
  loaded = Job { ..trial, load: load.to_int_clamped(10_000, 1_000_000_000_000) * micronewton }
  model = Model.of(cells, loaded)
  stress = max(model.stress(), model.shear * (3.0).sqrt()) * between(edit rng, 0.9, 3.0)
  deflection = model.deflection() * 1e9 * between(edit rng, 0.9, 3.0)
  Job {
    ..loaded,
    stress_limit: stress.to_int_clamped(100_000, 5_000_000_000) * pascal,
    deflection_limit: deflection.to_int_clamped(1000, 1_000_000_000) * nanometer,
  }
}

fn between(edit rng: random.Rng, low: F64, high: F64) -> F64 { low * (high / low).pow(rng.float()) }
