// The limit on how far the end moves. For a section of any shape, the handbook's PL³/3EI is
//
//     (drift, sag) = load × length³ × (−Ixy, Iyy) / (3E × (Ixx·Iyy − Ixy²))
//
// Shear adds its stress × length / G to the sag, where G is E ÷ 2.6, or 5E/13. In the whole numbers
// of inertia.stet and seam.stet, with the shear stress of shear_limit.stet, those are
//
//     (drift, sag)   = 4 × count × load × length³ × (−product, sideways) / divisor
//     sag from shear = 13 × 6 × load × length × side² × pull / (divisor × 5 × joints)
//     divisor        = E × side⁴ × determinant
//
// All of them and the limit are scaled by the divisor, and then by 5 × joints, so that nothing is
// rounded. The rule is squared, to do without a square root:
//
//     (sag + sag from shear)² + drift² ≤ deflection limit²
//
// The factor `exact_to_pascals` only puts load / side² in the units of E.
import big { Integer }
import ./bending { Arm }
import ./exact_units { cube, exact_to_pascals }
import ./grid { Mask }
import ./inertia { Inertia, determinant_is_positive }
import ./job { Job }
import ./moments { Moments, cubed, squared }
import ./seam { Seam, idle, joints_round, pull_of }
import ./section { Section, cell_area }

part proofs/deflection_limit

// The end stays within the limit by bending alone, and also with the sag that comes from the shear
// round any part of the section, whatever its shape.
pub spec fn meets_deflection_limit(section: Section, job: Job) -> Bool {
  cells = section.cells
  bending_alone_is_within(Moments.of(cells), job) and every part: Mask {
    deflection_is_within(
      pull_of(part, cells).abs(),
      joints_round(part, cells, cells),
      Moments.of(cells),
      job,
    )
  }
}

// With no pull on a joint, there's no sag from shear.
pub spec fn bending_alone_is_within(moments: Moments, job: Job) -> Bool {
  deflection_is_within(0, 1, moments, job)
}

// The end's whole movement is within the limit, when the shear is that of `pull` on `joints`.
pub spec fn deflection_is_within(pull: Int, joints: Int, moments: Moments, job: Job) -> Bool {
  opaque

  bending = scaled_bending_of(moments, job) * (5 * joints)
  sag = bending * moments.sideways + scaled_shear_sag_of(job) * pull
  drift = bending * moments.product
  squared(sag) + squared(drift) <= squared(scaled_deflection_limit_of(moments, job) * (5 * joints))
}

// The factor that drift and the sag from bending have in common.
spec fn scaled_bending_of(moments: Moments, job: Job) -> Int {
  cubed(job.length) * job.load * moments.count * (4 * exact_to_pascals)
}

// The sag from shear, for each unit of pull.
spec fn scaled_shear_sag_of(job: Job) -> Int {
  13 * 6 * exact_to_pascals * job.load * job.length * job.cell_side * job.cell_side
}

spec fn scaled_deflection_limit_of(moments: Moments, job: Job) -> Int {
  cubed(job.cell_side) * job.cell_side * job.material.modulus() * moments.determinant()
    * job.deflection_limit
}

// So scaling doesn't turn the comparison around.
pub proof fn deflection_divisor_is_positive(section: Section, job: Job) {
  require not section.is_empty()
  claim scaled_deflection_limit_of(Moments.of(section.cells), job) > 0

  determinant_is_positive(section.cells)
}

// If some metal isn't joined on, this goes by bending alone, as the deflection that's shown does.
pub fn is_stiff_enough(arm: Arm) -> Bool {
  claim if arm.seam.joints > 0 {
    result == meets_deflection_limit(arm.section, arm.job)
  } else {
    result == bending_alone_is_within(Moments.of(arm.section.cells), arm.job)
  }

  if not is_stiff_enough_in_bending(arm.pattern.inertia, arm.job) { return false }
  if arm.seam.joints == 0 { return true }
  proof unbeaten_decides_deflection(arm.seam, arm.section, arm.job)
  is_stiff_enough_with(arm.seam, arm.pattern.inertia, arm.job)
}

pub fn is_stiff_enough_in_bending(inertia: Inertia, job: Job) -> Bool {
  claim result == bending_alone_is_within(inertia.moments(), job)

  is_stiff_enough_with(idle, inertia, job)
}

// Whether the end would be within the limit, if this seam had the most shear.
pub fn is_stiff_enough_with(seam: Seam, inertia: Inertia, job: Job) -> Bool {
  claim result == deflection_is_within(seam.pull, seam.joints, inertia.moments(), job)

  bending = scaled_bending(inertia, job).mul_int(5 * seam.joints)
  is_in_circle(
    bending.mul_int(inertia.sideways).add(scaled_shear_sag(job).mul_int(seam.pull)),
    bending.mul_int(inertia.product),
    scaled_deflection_limit(inertia, job).mul_int(5 * seam.joints),
  )
}

fn is_in_circle(sag: Integer, drift: Integer, radius: Integer) -> Bool {
  claim result == (squared(sag.value()) + squared(drift.value()) <= squared(radius.value()))

  // The numbers are long, so they're only squared if their sum doesn't settle it.
  if sag.abs().add(drift.abs()).compare(radius) <= 0 { return true }
  sag.mul(sag).add(drift.mul(drift)).compare(radius.mul(radius)) <= 0
}

fn scaled_bending(inertia: Inertia, job: Job) -> Integer {
  claim result.value() == scaled_bending_of(inertia.moments(), job)

  cube(job.length)
    .mul(Integer.from_i128(job.load))
    .mul_int(inertia.count)
    .mul_int(4 * exact_to_pascals)
}

fn scaled_shear_sag(job: Job) -> Integer {
  claim result.value() == scaled_shear_sag_of(job)

  load = Integer.from_i128(job.load).mul_int(6 * exact_to_pascals).mul_int(13)
  load.mul(Integer.from_i128(job.length)).mul(cell_area(job.cell_side))
}

fn scaled_deflection_limit(inertia: Inertia, job: Job) -> Integer {
  claim result.value() == scaled_deflection_limit_of(inertia.moments(), job)

  area = cell_area(job.cell_side)
  rigidity = area.mul(area).mul_int(job.material.modulus())
  rigidity.mul_int(inertia.determinant()).mul(Integer.from_i128(job.deflection_limit))
}
