import ./section { cell_area }

test "a figure has three significant digits, and all of its whole ones" {
  figures = [0.0, 0.012345, 0.8, 9.9996, 27.25001, 294_912.4].map(figure)
  expect figures == ["0", "0.0123", "0.800", "10.0", "27.3", "294,912"]
}

test "amounts convert to inches and pounds" {
  expect Units.inch.show(:length, 254e6) == "10.0 in"
  expect Units.inch.show(:force, 1000e6) == "225 lbf"
  expect Units.inch.show(:stress, 276e6) == "40.0 ksi"
  expect Units.inch.show(:mass, 1.0) == "2.20 lb"
  expect Units.inch.show(:second_moment, 416_231e24) == "1.00 in⁴"
  expect Units.inch.show(:spring_rate, 100.0) == "571 lbf/in"
}

test "an exact amount is shown in full, and any other says that it's rounded" {
  sixteenth = 1_587_500 * nanometer
  expect Units.inch.from_entry(:length, 0.0625) == sixteenth
  expect Units.inch.show_area(cell_area(sixteenth).mul_int(383)) == "1.49609375 in²"
  expect Units.metric.show_area(cell_area(millimeter).mul_int(1536)) == "1,536 mm²"
  expect Units.inch.show_length(2 * millimeter) == "≈ 0.0787 in"
}

test "what's typed in a field comes back unchanged" (tenths: u16, units: Units) {
  quantity = each(Quantity.length, Quantity.force, Quantity.stress)
  entry = F64(Int(tenths) + 10) / 10.0
  expect units.from_entry(quantity, entry).map(amount => units.to_entry(quantity, amount)) == entry
}

test "a typed weight is read without rounding, in either unit" {
  expect Units.metric.from_entry(:mass, 1.296) == kilogram / 1000 * 1296
  expect Units.metric.from_entry(:mass, 9999.99999999999)
    == 10_000 * kilogram - 10_000_000_000_000_000
  expect Units.inch.from_entry(:mass, 2.9) == kilogram / 1_000_000_000 * 1_315_417_873
  expect Units.inch.from_entry(:mass, 20_000.0) == kilogram / 10_000 * 90_718_474
  expect Units.inch.from_entry(:mass, (0.003).nextafter(1.0)) is not none
  for entry in [1e300, 1e-300, F64.nan(), F64.infinity()] {
    expect Units.metric.from_entry(:mass, entry) is none
  }
}

test "a typed weight comes back unchanged" (digits: u16, units: Units) {
  entry = F64.from_decimal(Int(digits) + 1, each(-7, -3, 0))
  expect units.from_entry(:mass, entry).map(weight => units.to_entry(:mass, weight)) == entry
}

test "a gap between two weights has no zeros added, and is never shown as nothing" {
  expect Units.metric.show_gap(0.00032) == "0.00032 kg"
  expect Units.inch.show_gap(0.00032) == "0.000705 lb"
  expect Units.metric.show_gap(0.9996) == "1 kg"
  expect Units.metric.show_gap(9998.3) == "9,998 kg"
  expect Units.metric.show_gap(1e-27) == "0.000000000000000000000000001 kg"
}

expect percent_change(200.0, 129.5) == "−35.3%"
expect percent_change(2.0, 50.0) == "+2,400%"
expect percent_change(1.0, 0.99999) == "0%"
