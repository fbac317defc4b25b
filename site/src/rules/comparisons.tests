const quarters = Range { low: 0.25, high: 0.5 }

test "each method has its own formula" {
  expect Adjustment.bonferroni(3).applied_to(quarters) == Range { low: 0.75, high: 1.0 }
  expect Adjustment.up_to_bonferroni(3).applied_to(Range { low: 0.125, high: 0.25 })
    == Range { low: 0.125, high: 0.75 }
  expect Adjustment.up_to_bonferroni(none).applied_to(quarters) == Range { low: 0.25, high: 1.0 }
  by_sidak = Adjustment.sidak(3).applied_to(quarters)
  expect by_sidak.low.is_near(37.0 / 64.0, 1e-15) and by_sidak.high.is_near(7.0 / 8.0, 1e-15)
}

test "Šidák’s method keeps 0 and 1, and doesn't lose a tiny p-value" {
  whole = Range { low: 0.0, high: 1.0 }
  expect Adjustment.sidak(each(1, 3, Int.max_value())).applied_to(whole) == whole
  expect (sidak(4.4e-21, 3) / 1.32e-20).is_near(1.0, 1e-12)
}

type Thousandths = Int where 0 <= it <= 1_000
type FewComparisons = Int where 1 <= it <= 2_000

test "Šidák’s value is the chance that any one of the comparisons comes up" (
  thousandths: Thousandths,
  power: u8,
  count: FewComparisons,
) {
  p = F64.from_decimal(thousandths, -3 - Int(power % 30))
  var chance = 0.0
  for _ in 0..count { chance += (1.0 - chance) * p }
  expect sidak(p, count).is_near(chance, chance * 1e-11)
}
