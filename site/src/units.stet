// Turns the small whole units of job.stet into those that people read and type.
import big { Integer }
import json { Json }
import ./exact_units {
  inch, kilogram, ksi, megapascal, millimeter, nanometer, newton, pound, pound_force,
}
import ./working_units { in_micronewtons, in_nanometers, in_pascals }

pub table Units | label: Str {
  metric        | "Metric"
  inch          | "Inch"
}

pub Units is Json

pub type Quantity = length | area | second_moment | force | stress | mass | spring_rate

pub fn Units.symbol(self, quantity: Quantity) -> Str {
  (in_metric, in_inches) = symbols(quantity)
  if self == :metric { in_metric } else { in_inches }
}

table symbols(quantity: Quantity) -> (Str, Str) {
  :length        => ("mm", "in")
  :area          => ("mm²", "in²")
  :second_moment => ("mm⁴", "in⁴")
  :force         => ("N", "lbf")
  :stress        => ("MPa", "ksi")
  :mass          => ("kg", "lb")
  :spring_rate   => ("N/mm", "lbf/in")
}

// How many whole units are in one that's typed.
table whole_size(quantity: Quantity, units: Units) -> i128 {
  :length | :metric => millimeter
  :length | :inch   => inch
  :force  | :metric => newton
  :force  | :inch   => pound_force
  :stress | :metric => megapascal
  :stress | :inch   => ksi
  :mass   | :metric => kilogram
  :mass   | :inch   => pound
  _       | _       => panic("it's never typed")
}

// How many of the units that figures are worked out in are in one that's shown.
fn Units.size(self, quantity: Quantity) -> F64 {
  match quantity {
    :length => in_nanometers(whole_size(:length, self))
    :area => @size(:length).powi(2)
    :second_moment => @size(:length).powi(4)
    :force => in_micronewtons(whole_size(:force, self))
    :stress => in_pascals(whole_size(:stress, self))
    :mass => if self == :metric { 1.0 } else { 0.45359237 }
    :spring_rate => @size(:force) / @size(:length)
  }
}

// A result, to three significant digits or the nearest whole number, with its unit.
pub fn Units.show(self, quantity: Quantity, amount: F64) -> Text {
  "{figure(amount / @size(quantity))} {@symbol(quantity)}"
}

pub fn Units.show_length(self, length: i128) -> Text {
  @show_exactly(:length, in_nanometers(length))
}

pub fn Units.show_area(self, area: Integer) -> Text {
  square_nanometers = area.divide_to_float(Integer.from_i128(nanometer * nanometer))
  @show_exactly(:area, square_nanometers else panic("it fits the grid"))
}

// An amount in full. One whose digits go on and on, as a metric size's do in inches, is marked as
// rounded.
fn Units.show_exactly(self, quantity: Quantity, amount: F64) -> Text {
  value = amount / @size(quantity)
  short = rounded(value, 12)
  if (short - value).abs() > value * 1e-15 { return "≈ {@show(quantity, amount)}" }
  "{with_commas(short.without_exponent())} {@symbol(quantity)}"
}

// The number to put in a field.
pub fn Units.to_entry(self, quantity: Quantity, amount: i128) -> F64 {
  rounded(F64(amount) / F64(whole_size(quantity, self)), 6)
}

// The number to put in a file.
pub fn Units.to_six_places(self, length: i128) -> Text {
  (in_nanometers(length) / @size(:length)).to_fixed(6)
}

// This goes by the entry's decimal digits, since multiplying a float would round it. It returns
// none if the amount is too large, or isn't a whole number of units. One that's in range always is.
pub fn Units.from_entry(self, quantity: Quantity, entry: F64) -> i128? {
  // Nothing is rounded: the amount is the digits × 10^exponent × the unit.
  claim if result is some(amount) {
    entry.decimal_digits() is some((digits, exponent))
      and amount * power_of_ten(-exponent)
        == digits * power_of_ten(exponent) * whole_size(quantity, self)
  }

  (digits, exponent) = try entry.decimal_digits()
  var amount = whole_size(quantity, self)
  for place in exponent..0 {
    invariant amount * power_of_ten(place - exponent) == whole_size(quantity, self)

    if amount % 10 != 0 { return none }
    amount /= 10
  }

  for place in 0..exponent {
    invariant amount * power_of_ten(-exponent) == power_of_ten(place) * whole_size(quantity, self)

    amount = try amount.checked_mul(10)
  }

  amount.checked_mul(digits)
}

// It's 1 for any count under 1.
spec fn power_of_ten(count: Int) -> Int {
  if count <= 0 { 1 } else { 10 * power_of_ten(count - 1) }
}

// A gap between two weights, to three significant digits however small it is, with no zeros added.
pub fn Units.show_gap(self, kilograms: F64) -> Text {
  require kilograms > 0.0

  value = kilograms / @size(:mass)
  exponent = (value.log10().floor() - 2.0).to_int_clamped(high: 0)
  short = F64.from_decimal((value / (10.0).powi(exponent)).round().to_int_clamped(), exponent)
  "{with_commas(short.without_exponent())} {@symbol(:mass)}"
}

pub fn figure(value: F64) -> Text {
  require value >= 0.0

  with_commas(value.to_fixed(places(rounded(value, 3), 3)))
}

// How `after` compares with `before`, as in "−35.2%".
pub fn percent_change(before: F64, after: F64) -> Text {
  percent = (100.0 * (after / before - 1.0)).round_to(1)
  if percent == 0.0 { return "0%" }
  sign = if percent < 0.0 { "−" } else { "+" }
  "{sign}{with_commas(percent.abs().to_fixed(if percent.abs() < 100.0 { 1 } else { 0 }))}%"
}

fn rounded(value: F64, digits: Int) -> F64 { value.round_to(places(value, digits)) }

// The decimal places that show this many significant digits.
fn places(value: F64, digits: Int) -> Int {
  if value == 0.0 { return 0 }
  (F64(digits - 1) - value.abs().log10().floor()).to_int_clamped(0, 15)
}

fn with_commas(number: Str) -> Text {
  (whole, fraction) = number.cut('.')
  var text = ""
  for at, digit in whole.bytes {
    if at > 0 and (whole.size - at) % 3 == 0 { text.push(',') }
    text.push(digit)
  }

  if fraction is some(digits) { "{text}.{digits}" } else { text }
}
