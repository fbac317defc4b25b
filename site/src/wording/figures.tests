import ../reading/passage { find_results }

expect probability(0.035836, 3) == ".0358"
expect probability(1.0, 3) == "1.00"
expect probability(1.2e-17, 3) == "1.20 × 10⁻¹⁷"
expect printed_p(Range { low: 0.0, high: 0.0005 }) == "0 to .0005"
expect printed_p(Range { low: 0.05, high: 1.0 }) == ".05 to 1"
expect sizes(Range { low: 2.0, high: F64.infinity() }) == "2 or more"
expect rounding_times(Mean { units: 519, places: 2 }, 28) == "145.18 to 145.46"
expect rounding_times(Mean { units: 0, places: 1 }, 20) == "−1 to 1"

fn recomputed(passage: Str) -> Text {
  :test(reported) = find_results(passage)[0].subject else panic("not a test")
  recomputed_p(reported)
}

expect recomputed("t(28) = 2.20") == ".0358 to .0366"
expect recomputed("t(28) = 2.20000") == "about .0362"
expect recomputed("χ2(1) = 5000") == "practically 0"

// With two degrees of freedom p is exp(-x / 2), which is .0500116 here. Three digits would say
// .0500.
expect recomputed("χ2(2) = 5.9910, p < .05") == "about .05001"

// These p-values are 9.995 × 10⁻⁷ and .099989.
test "a p-value just under a power of ten isn't written oddly, or as the threshold that it misses" {
  expect recomputed("χ2(2) = 27.63200") == "about 1.00 × 10⁻⁶"
  expect recomputed("χ2(2) = 4.60540, p > .10") == "about .09999"
}

type Power = Int where 0 <= it <= 30
type FewDigits = Int where 1 <= it <= 8

// Two p-values can then be told apart by their text.
test "p-values that round to the same figure are written in the same way" (
  power: Power,
  digits: FewDigits,
) {
  p = F64.from_decimal(1, -power)
  (near, far) = (F64.from_decimal(4, -digits - 1), F64.from_decimal(6, -digits - 1))
  expect probability(p * (1.0 - near), digits) == probability(p, digits)
  expect probability(p * (1.0 - far), digits) != probability(p, digits)
}
