test "a figure has three significant digits, and all of its whole ones" {
  figures = [0.0, 0.012345, 0.8, 9.9996, 27.25001, 294_912.4].map(figure)
  expect figures == ["0", "0.0123", "0.800", "10.0", "27.3", "294,912"]
}

test "amounts convert to inches and pounds" {
  expect Units.inch.show(:length, 254e6) == "10.0 in"
  expect Units.inch.show(:force, 1000e6) == "225 lbf"
  expect Units.inch.show(:stress, 276e6) == "40.0 ksi"
  expect Units.inch.show(:mass, 1.0) == "2.20 lb"
  expect Units.inch.show(:second_moment, 416_231e24) == "1.00 in⁴"
  expect Units.inch.show(:spring_rate, 100.0) == "571 lbf/in"
}

test "an exact amount is shown in full, and any other says that it's rounded" {
  sixteenth = 1_587_500
  expect Units.inch.from_entry(:length, 0.0625) == sixteenth
  expect Units.inch.show_exactly(:area, 383 * sixteenth * sixteenth) == "1.49609375 in²"
  expect Units.metric.show_exactly(:area, 1536 * millimeter * millimeter) == "1,536 mm²"
  expect Units.inch.show_exactly(:length, 2 * millimeter) == "≈ 0.0787 in"
}

test "what's typed in a field comes back unchanged" (tenths: u16, units: Units) {
  quantity = each(Quantity.length, Quantity.force, Quantity.stress)
  entry = F64(Int(tenths) + 10) / 10.0
  expect units.from_entry(quantity, entry).map(amount => units.to_entry(quantity, amount)) == entry
}

expect percent_change(200.0, 129.5) == "−35.3%"
expect percent_change(2.0, 50.0) == "+2,400%"
expect percent_change(1.0, 0.99999) == "0%"
