import ./exact_units { kilogram }

test "what's typed in a field comes back unchanged" (tenths: u16, units: Units) {
  quantity = each(Quantity.length, Quantity.force, Quantity.stress)
  entry = F64(Int(tenths) + 10) / 10.0
  expect from_entry(entry, quantity, units).map(amount => to_entry(amount, quantity, units))
    == entry
}

test "a typed weight is read without rounding, in either unit" {
  expect from_entry(1.296, :mass, :metric) == kilogram / 1000 * 1296
  expect from_entry(9999.99999999999, :mass, :metric) == 10_000 * kilogram - 10_000_000_000_000_000
  expect from_entry(2.9, :mass, :inch) == kilogram / 1_000_000_000 * 1_315_417_873
  expect from_entry(20_000.0, :mass, :inch) == kilogram / 10_000 * 90_718_474
  expect from_entry((0.003).nextafter(1.0), :mass, :inch) is not none
  for entry in [1e300, 1e-300, F64.nan(), F64.infinity()] {
    expect from_entry(entry, :mass, :metric) is none
  }
}

test "a typed weight comes back unchanged" (digits: u16, units: Units) {
  entry = F64.from_decimal(Int(digits) + 1, each(-7, -3, 0))
  expect from_entry(entry, :mass, units).map(weight => to_entry(weight, :mass, units)) == entry
}
