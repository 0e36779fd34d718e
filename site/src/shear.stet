// Bending alone would let a web be cut as thin as you like, but the web also has to stop the metal
// above it from sliding over the metal below. This estimates that shear stress, by the usual VQ/It.
import ./bending { Pattern }
import ./grid { Mask, grid_size }
import ./job { Job, unit_pressure }
import ./section { Section }

// By von Mises, metal yields in shear at 1/√3 of the stress that it takes in tension.
pub fn bears_shear(section: Section, job: Job) -> Bool {
  web_shear(section, job) * (3.0).sqrt() <= F64(job.stress_limit)
}

// The greatest average shear stress along any horizontal grid line, in pascals.
pub fn web_shear(section: Section, job: Job) -> F64 {
  require not section.is_empty()

  pattern = Pattern.of(section)
  force = 6.0 * F64(unit_pressure) * F64(job.load) * peak_pull(section, pattern)
  force / (F64(pattern.inertia.determinant()) * F64(job.cell_side).powi(2))
}

// The joints under each row share the pull of all the metal above them.
fn peak_pull(section: Section, pattern: Pattern) -> F64 {
  metal = Mask.of(section.cells)
  var pulls = [0; grid_size], joints = [0; grid_size]
  for cell in section.cells {
    pulls[cell.row] += pattern.lever(cell)
    if cell.shifted(0, 1) is some(below) and metal.has(below) { joints[cell.row] += 1 }
  }

  var pull = 0, peak = 0.0
  for row in 0..grid_size {
    pull += pulls[row]
    if joints[row] > 0 { peak = max(peak, F64(pull.abs()) / F64(joints[row])) }
  }

  peak
}
