// The units that people read and type. Every amount that's passed in here is in working units.
import json { Json }
import ./exact_units { inch, kilogram, ksi, megapascal, millimeter, newton, pound, pound_force }
import ./numerals { figure, full_figure, short_figure }
import ./working_units { in_kilograms, in_micronewtons, in_nanometers, in_pascals }

pub table Units | label: Str {
  metric        | "Metric"
  inch          | "Inch"
}

pub Units is Json

pub type Quantity = length | area | second_moment | force | stress | mass | spring_rate

pub fn Units.symbol(self, quantity: Quantity) -> Str {
  (in_metric, in_inches) = symbols(quantity)
  if self == :metric { in_metric } else { in_inches }
}

table symbols(quantity: Quantity) -> (Str, Str) {
  :length        => ("mm", "in")
  :area          => ("mm²", "in²")
  :second_moment => ("mm⁴", "in⁴")
  :force         => ("N", "lbf")
  :stress        => ("MPa", "ksi")
  :mass          => ("kg", "lb")
  :spring_rate   => ("N/mm", "lbf/in")
}

// How many exact units are in one that's typed.
pub table exact_size(quantity: Quantity, units: Units) -> i128 {
  :length | :metric => millimeter
  :length | :inch   => inch
  :force  | :metric => newton
  :force  | :inch   => pound_force
  :stress | :metric => megapascal
  :stress | :inch   => ksi
  :mass   | :metric => kilogram
  :mass   | :inch   => pound
  _       | _       => panic("it's never typed")
}

// How many working units are in one that's shown.
fn Units.working_size(self, quantity: Quantity) -> F64 {
  match quantity {
    :length => in_nanometers(exact_size(:length, self))
    :area => @working_size(:length).powi(2)
    :second_moment => @working_size(:length).powi(4)
    :force => in_micronewtons(exact_size(:force, self))
    :stress => in_pascals(exact_size(:stress, self))
    :mass => in_kilograms(exact_size(:mass, self))
    :spring_rate => @working_size(:force) / @working_size(:length)
  }
}

// A working amount, as a number of the unit that's shown.
pub fn Units.convert(self, quantity: Quantity, amount: F64) -> F64 {
  amount / @working_size(quantity)
}

// A result, to three significant digits or the nearest whole number, with its unit.
pub fn Units.show(self, quantity: Quantity, amount: F64) -> Text {
  "{figure(@convert(quantity, amount))} {@symbol(quantity)}"
}

// A size, with all of its digits. One whose digits go on and on, as a metric size's do in inches,
// is marked as rounded.
pub fn Units.show_in_full(self, quantity: Quantity, amount: F64) -> Text {
  digits = full_figure(@convert(quantity, amount)) else return "≈ {@show(quantity, amount)}"
  "{digits} {@symbol(quantity)}"
}

// A gap between two weights, which is never shown as nothing.
pub fn Units.show_gap(self, kilograms: F64) -> Text {
  require kilograms > 0.0

  "{short_figure(@convert(:mass, kilograms))} {@symbol(:mass)}"
}
