// Turns the number in a field into an exact amount, and back.
import ./numerals { rounded }
import ./units { Quantity, Units, exact_size }

// The number to put in a field, which has six digits.
pub fn to_entry(amount: i128, quantity: Quantity, units: Units) -> F64 {
  rounded(F64(amount) / F64(exact_size(quantity, units)), 6)
}

// This goes by the entry's decimal digits, since multiplying a float would round it. It returns
// none if the amount is too large, or isn't a whole number of units. One that's in range always is.
pub fn from_entry(entry: F64, quantity: Quantity, units: Units) -> i128? {
  // Nothing is rounded: the amount is the digits × 10^exponent × the unit.
  claim if result is some(amount) {
    entry.decimal_digits() is some((digits, exponent))
      and amount * power_of_ten(-exponent)
        == digits * power_of_ten(exponent) * exact_size(quantity, units)
  }

  (digits, exponent) = try entry.decimal_digits()
  var amount = exact_size(quantity, units)
  for place in exponent..0 {
    invariant amount * power_of_ten(place - exponent) == exact_size(quantity, units)

    if amount % 10 != 0 { return none }
    amount /= 10
  }

  for place in 0..exponent {
    invariant amount * power_of_ten(-exponent) == power_of_ten(place) * exact_size(quantity, units)

    amount = try amount.checked_mul(10)
  }

  amount.checked_mul(digits)
}

// It's 1 for any count under 1.
spec fn power_of_ten(count: Int) -> Int {
  if count <= 0 { 1 } else { 10 * power_of_ten(count - 1) }
}
