// Turns the small whole units of job.stet into those that people read and type.
import json { Json }
import ./job { kilogram, megapascal, millimeter, newton }

const pound = kilogram / 100_000_000 * 45_359_237

pub table Units | label: Str {
  metric        | "Metric"
  inch          | "Inch"
}

pub Units is Json

pub type Quantity = length | area | second_moment | force | stress | mass | spring_rate

pub fn Units.symbol(self, quantity: Quantity) -> Str {
  (metric, inch) = symbols(quantity)
  if self == :metric { metric } else { inch }
}

table symbols(quantity: Quantity) -> (Str, Str) {
  :length        => ("mm", "in")
  :area          => ("mm²", "in²")
  :second_moment => ("mm⁴", "in⁴")
  :force         => ("N", "lbf")
  :stress        => ("MPa", "ksi")
  :mass          => ("kg", "lb")
  :spring_rate   => ("N/mm", "lbf/in")
}

// How many of the program's own units are in one that's shown.
fn Units.size(self, quantity: Quantity) -> F64 {
  is_metric = self == :metric
  match quantity {
    :length => F64(millimeter) * if is_metric { 1.0 } else { 25.4 }
    :area => @size(:length).powi(2)
    :second_moment => @size(:length).powi(4)
    :force => F64(newton) * if is_metric { 1.0 } else { 4.4482216152605 }
    :stress => F64(megapascal) * if is_metric { 1.0 } else { 6.894757293168 }
    :mass => if is_metric { 1.0 } else { 0.45359237 }
    :spring_rate => @size(:force) / @size(:length)
  }
}

// A result, to three significant digits or the nearest whole number, with its unit.
pub fn Units.show(self, quantity: Quantity, amount: F64) -> Text {
  "{figure(amount / @size(quantity))} {@symbol(quantity)}"
}

// An amount in full. One whose digits go on and on, as a metric size's do in inches, is marked as
// rounded.
pub fn Units.show_exactly(self, quantity: Quantity, amount: Int) -> Text {
  value = F64(amount) / @size(quantity)
  short = rounded(value, 12)
  if (short - value).abs() > value * 1e-15 { return "≈ {@show(quantity, F64(amount))}" }
  "{with_commas(short.without_exponent())} {@symbol(quantity)}"
}

// The number to put in a field.
pub fn Units.to_entry(self, quantity: Quantity, amount: Int) -> F64 {
  rounded(F64(amount) / @size(quantity), 6)
}

// The number to put in a file.
pub fn Units.to_six_places(self, quantity: Quantity, amount: Int) -> Text {
  (F64(amount) / @size(quantity)).to_fixed(6)
}

pub fn Units.from_entry(self, quantity: Quantity, entry: F64) -> Int? {
  (entry * @size(quantity)).round().to_int()
}

// The number to put in a field, for a weight in whole units.
pub fn Units.weight_to_entry(self, weight: i128) -> F64 { rounded(@in_shown_units(weight), 6) }

// This goes by the entry's decimal digits, since multiplying a float would round it. It returns
// none if the weight is too large, or isn't a whole number of units. From 0.001 up, it always is.
pub fn Units.weight_from_entry(self, entry: F64) -> i128? {
  (digits, exponent) = try entry.decimal_digits()
  var weight = if self == :metric { kilogram } else { pound }
  for _ in exponent..0 {
    if weight % 10 != 0 { return none }
    weight /= 10
  }

  for _ in 0..exponent { weight = try weight.checked_mul(10) }
  weight.checked_mul(digits)
}

// A gap between two weights, to three significant digits however small it is, with no zeros added.
pub fn Units.show_gap(self, weight: i128) -> Text {
  require weight > 0

  value = @in_shown_units(weight)
  exponent = (value.log10().floor() - 2.0).to_int_clamped(high: 0)
  short = F64.from_decimal((value / (10.0).powi(exponent)).round().to_int_clamped(), exponent)
  "{with_commas(short.without_exponent())} {@symbol(:mass)}"
}

fn Units.in_shown_units(self, weight: i128) -> F64 { F64(weight) / F64(kilogram) / @size(:mass) }

pub fn figure(value: F64) -> Text {
  require value >= 0.0

  with_commas(value.to_fixed(places(rounded(value, 3), 3)))
}

// How `after` compares with `before`, as in "−35.2%".
pub fn percent_change(before: F64, after: F64) -> Text {
  percent = (100.0 * (after / before - 1.0)).round_to(1)
  if percent == 0.0 { return "0%" }
  sign = if percent < 0.0 { "−" } else { "+" }
  "{sign}{with_commas(percent.abs().to_fixed(if percent.abs() < 100.0 { 1 } else { 0 }))}%"
}

fn rounded(value: F64, digits: Int) -> F64 { value.round_to(places(value, digits)) }

// The decimal places that show this many significant digits.
fn places(value: F64, digits: Int) -> Int {
  if value == 0.0 { return 0 }
  (F64(digits - 1) - value.abs().log10().floor()).to_int_clamped(0, 15)
}

fn with_commas(number: Str) -> Text {
  (whole, fraction) = number.cut('.')
  var text = ""
  for at, digit in whole.bytes {
    if at > 0 and (whole.size - at) % 3 == 0 { text.push(',') }
    text.push(digit)
  }

  if fraction is some(digits) { "{text}.{digits}" } else { text }
}
