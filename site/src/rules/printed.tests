pub fn printed(digits: Digits, exponent: Exponent) -> Printed {
  Printed { digits, exponent, text: "" }
}

pub fn reported(relation: Relation, digits: Digits, exponent: Exponent) -> Reported {
  Reported { relation, number: printed(digits, exponent) }
}

test "a trailing zero narrows the rounding" {
  expect printed(22, -1).rounding() == Range { low: 2.15, high: 2.25 }
  expect printed(220, -2).rounding() == Range { low: 2.195, high: 2.205 }
}

test "a statistic's sign doesn't change its size" {
  expect reported(:equal, -220, -2).sizes() == Range { low: 2.195, high: 2.205 }
  expect reported(:equal, 0, -2).sizes() == Range { low: 0.0, high: 0.005 }
}

test "a bound on a statistic points toward zero or away from it" {
  expect each(reported(:below, 1, 0), reported(:above, -1, 0)).sizes()
    == Range { low: 0.0, high: 1.0 }
  expect each(reported(:at_least, 2, 0), reported(:at_most, -2, 0)).sizes()
    == Range { low: 2.0, high: F64.infinity() }
  expect each(reported(:below, 0, 0), reported(:above, 0, 0)).sizes()
    == Range { low: 0.0, high: F64.infinity() }
}

test "a p-value stays between zero and one" {
  expect reported(:equal, 0, -3).probabilities() == Range { low: 0.0, high: 0.0005 }
  expect reported(:equal, 100, -2).probabilities() == Range { low: 0.995, high: 1.0 }
  expect reported(:below, 5, -2).probabilities() == Range { low: 0.0, high: 0.05 }
  expect reported(:above, 5, -2).probabilities() == Range { low: 0.05, high: 1.0 }
}

test "some printed p-values can't be true at all" {
  expect reported(:below, 0, -3).probabilities().is_empty()
  expect reported(:above, 1, 0).probabilities().is_empty()
  expect reported(:equal, each(12, -3), -1).probabilities().is_empty()
  expect not reported(:below, 1, -400).probabilities().is_empty()
}

test "a threshold just short of 1 can be true, though no float is that near" {
  expect not reported(:above, 99_999_999_999_999_999, -17).probabilities().is_empty()
  expect reported(:above, 100_000_000_000_000_000, -17).probabilities().is_empty()
}
