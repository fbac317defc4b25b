import ./printed { Digits }

// The proofs take the order of floats on trust, in `is_float_for`, and these test it.

test "a value that's within the bounds is still within them as a float" (
  tenths: Digits,
  exponent: Exponent,
  more_digits: u32,
) {
  low = if tenths < 0 { tenths - 1 } else { tenths }
  for power in [exponent, Exponent(exponent.floor_mod(30) - 20)] {
    value = "{tenths}.{more_digits}e{power - 1}".to_float() else panic("that's a number")
    expect Bounds { low, high: low + 1 }.range(power).has(value)
  }
}

test "each end is the float that's nearest to it" (low: Int, high: Int, power: i8) {
  exponent = Exponent(min(power, 99))
  range = Bounds { low, high }.range(exponent)
  expect range.low == "{low}e{exponent - 1}".to_float()
  expect range.high == "{high}e{exponent - 1}".to_float()
}

expect Bounds { low: none, high: none }.range(0)
  == Range { low: -F64.infinity(), high: F64.infinity() }
