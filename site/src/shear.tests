import ./helpers { bar, drawn }
import ./job { millimeter, newton }

const heavy_job = Job { cell_side: 10 * millimeter, load: 37_000 * newton }

test "a rectangle's peak shear is one and a half times its average" {
  expect web_shear(bar(5, 6), heavy_job).is_near(18.5e6, 1.0)
  expect bears_shear(bar(5, 6), heavy_job)
}

// Q = 500 × 25 + 200 × 10 = 14,500 mm³, I = 686,667 mm⁴ and t = 10 mm.
test "an I-beam's web takes VQ/It" {
  beam = drawn(["#####", "..#..", "..#..", "..#..", "..#..", "#####"])
  expect web_shear(beam, heavy_job).is_near(78.13e6, 0.01e6)
  expect not bears_shear(beam, heavy_job)
}
