// The limit on bending stress. For a section of any shape, the handbook's Mc/I is
//
//     stress = load × length × (Ixy·x − Iyy·y) / (Ixx·Iyy − Ixy²)
//
// and in the whole numbers of inertia.stet and statics.stet, that's
//
//     stress = 6 × load × length × lever / (side³ × determinant)
//
// Both the stress and its limit are scaled by that divisor, so that nothing is rounded:
//
//     6 × load × length × lever ≤ side³ × determinant × stress limit
//
// The factors `exact_to_pascals` and `pascal` only put the left side in the limit's units.
import big { Integer }
import ./bending { Arm, Pattern }
import ./exact_units { cube, exact_to_pascals, pascal }
import ./grid { Cell }
import ./inertia { Inertia, determinant_is_positive }
import ./job { Job }
import ./moments { Moments, cubed }
import ./section { Section }
import ./statics { lever_at }

// No corner of any cell is over the limit, in tension or in compression.
pub spec fn meets_stress_limit(section: Section, job: Job) -> Bool {
  every cell in section.cells {
    stress_is_within(worst_corner(section.cells, cell), Moments.of(section.cells), job)
  }
}

spec fn worst_corner(cells: [Cell], cell: Cell) -> Int {
  max(
    max(lever_at(cells, cell, -1, -1).abs(), lever_at(cells, cell, 1, -1).abs()),
    max(lever_at(cells, cell, -1, 1).abs(), lever_at(cells, cell, 1, 1).abs()),
  )
}

spec fn stress_is_within(lever: Int, moments: Moments, job: Job) -> Bool {
  scaled_stress_per_lever_of(job) * lever <= scaled_stress_limit_of(moments, job)
}

spec fn scaled_stress_per_lever_of(job: Job) -> Int {
  6 * exact_to_pascals * pascal * job.load * job.length
}

spec fn scaled_stress_limit_of(moments: Moments, job: Job) -> Int {
  cubed(job.cell_side) * moments.determinant() * job.stress_limit
}

// So scaling doesn't turn the comparison around.
pub proof fn stress_divisor_is_positive(section: Section, job: Job) {
  require not section.is_empty()
  claim scaled_stress_limit_of(Moments.of(section.cells), job) > 0

  determinant_is_positive(section.cells)
}

pub fn is_strong_enough(section: Section, job: Job) -> Bool {
  claim result == meets_stress_limit(section, job)

  pattern = Pattern.of(section)
  worst = section.cells.max_by(cell => pattern.corner_lever(cell)) else return true
  worst_lever = pattern.corner_lever(worst)
  prove every cell in section.cells {
    pattern.corner_lever(cell) == worst_corner(section.cells, cell)
  } by {
    finds_worst_corner(section, cell)
  }

  // A smaller lever is borne if the worst one is.
  prove every cell in section.cells {
    scaled_stress_per_lever_of(job) * worst_corner(section.cells, cell)
      <= scaled_stress_per_lever_of(job) * worst_lever
  } by {
    mul_monotonic(worst_corner(section.cells, cell), worst_lever, scaled_stress_per_lever_of(job))
  }

  stress = scaled_stress_per_lever(job).mul_int(worst_lever)
  stress.compare(scaled_stress_limit(pattern.inertia, job)) <= 0
}

// The cells to mark. They go by the same whole numbers as the verdict, so the two can't disagree.
pub fn overstressed(arm: Arm) -> List<Cell> {
  spec cells = arm.section.cells
  claim every cell in result { cells.has(cell) }
  claim every cell in cells {
    result.has(cell) == not stress_is_within(worst_corner(cells, cell), Moments.of(cells), arm.job)
  }

  greatest = greatest_lever(arm.pattern.inertia, arm.job)
  prove every cell in cells { arm.pattern.corner_lever(cell) == worst_corner(cells, cell) }

  arm.section.cells.filter(cell => greatest is some(most) and arm.pattern.corner_lever(cell) > most)
}

// The greatest lever that the job's limit allows. It's none if that's more than any Int.
fn greatest_lever(inertia: Inertia, job: Job) -> Int? {
  proved require inertia.count > 0
  claim every lever: Int {
    if lever <= Int.max_value() {
      stress_is_within(lever, inertia.moments(), job) == (lever <= (result else lever))
    }
  }

  share = scaled_stress_limit(inertia, job).div_rem_floor(scaled_stress_per_lever(job))
    else panic("there's a load")
  share.quotient.to_int()
}

proof fn finds_worst_corner(section: Section, cell: Cell) {
  claim Pattern.of(section).corner_lever(cell) == worst_corner(section.cells, cell)
}

fn scaled_stress_per_lever(job: Job) -> Integer {
  claim result.value() == scaled_stress_per_lever_of(job)

  Integer.from_i128(job.load)
    .mul(Integer.from_i128(job.length))
    .mul(Integer.from_i128(pascal))
    .mul_int(6 * exact_to_pascals)
}

fn scaled_stress_limit(inertia: Inertia, job: Job) -> Integer {
  claim result.value() == scaled_stress_limit_of(inertia.moments(), job)

  cube(job.cell_side).mul_int(inertia.determinant()).mul(Integer.from_i128(job.stress_limit))
}
