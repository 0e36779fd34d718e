import ./entry { from_entry }
import ./exact_units { nanometer }
import ./section { cell_area }
import ./working_units { in_square_nanometers }

test "amounts convert to inches and pounds" {
  expect Units.inch.show(:length, 254e6) == "10.0 in"
  expect Units.inch.show(:force, 1000e6) == "225 lbf"
  expect Units.inch.show(:stress, 276e6) == "40.0 ksi"
  expect Units.inch.show(:mass, 1.0) == "2.20 lb"
  expect Units.inch.convert(:mass, 0.45359237) == 1.0
  expect Units.inch.show(:second_moment, 416_231e24) == "1.00 in⁴"
  expect Units.inch.show(:spring_rate, 100.0) == "571 lbf/in"
}

test "an exact amount is shown in full, and any other says that it's rounded" {
  sixteenth = 1_587_500 * nanometer
  expect from_entry(0.0625, :length, :inch) == sixteenth
  expect Units.inch.show_in_full(:area, in_square_nanometers(cell_area(sixteenth).mul_int(383)))
    == "1.49609375 in²"
  expect Units.metric.show_in_full(:area, in_square_nanometers(cell_area(millimeter).mul_int(1536)))
    == "1,536 mm²"
  expect Units.inch.show_in_full(:length, in_nanometers(2 * millimeter)) == "≈ 0.0787 in"
}

test "a gap between two weights has no zeros added, and is never shown as nothing" {
  expect Units.metric.show_gap(0.00032) == "0.00032 kg"
  expect Units.inch.show_gap(0.00032) == "0.000705 lb"
  expect Units.metric.show_gap(0.9996) == "1 kg"
  expect Units.metric.show_gap(9998.3) == "9,998 kg"
  expect Units.metric.show_gap(1e-27) == "0.000000000000000000000000001 kg"
}
