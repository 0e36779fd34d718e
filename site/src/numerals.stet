// Writes numbers for people to read. Nothing here knows of units.

// To three significant digits, or to the nearest whole number if it has more.
pub fn figure(value: F64) -> Text {
  require value >= 0.0

  with_commas(value.to_fixed(places(rounded(value, 3), 3)))
}

// To three significant digits however small it is, with no zeros added.
pub fn short_figure(value: F64) -> Text {
  require value > 0.0

  exponent = (value.log10().floor() - 2.0).to_int_clamped(high: 0)
  short = F64.from_decimal((value / (10.0).powi(exponent)).round().to_int_clamped(), exponent)
  with_commas(short.without_exponent())
}

// With all of its digits. It's none if they go on and on.
pub fn full_figure(value: F64) -> Text? {
  short = rounded(value, 12)
  if (short - value).abs() > value * 1e-15 { return none }
  with_commas(short.without_exponent())
}

// How `after` compares with `before`, as in "−35.2%".
pub fn percent_change(before: F64, after: F64) -> Text {
  percent = (100.0 * (after / before - 1.0)).round_to(1)
  if percent == 0.0 { return "0%" }
  sign = if percent < 0.0 { "−" } else { "+" }
  "{sign}{with_commas(percent.abs().to_fixed(if percent.abs() < 100.0 { 1 } else { 0 }))}%"
}

// To this many significant digits, or to a whole number if it has more.
pub fn rounded(value: F64, digits: Int) -> F64 { value.round_to(places(value, digits)) }

// The decimal places that show this many significant digits.
fn places(value: F64, digits: Int) -> Int {
  if value == 0.0 { return 0 }
  (F64(digits - 1) - value.abs().log10().floor()).to_int_clamped(0, 15)
}

fn with_commas(number: Str) -> Text {
  (whole, fraction) = number.cut('.')
  var text = ""
  for at, digit in whole.bytes {
    if at > 0 and (whole.size - at) % 3 == 0 { text.push(',') }
    text.push(digit)
  }

  if fraction is some(digits) { "{text}.{digits}" } else { text }
}
