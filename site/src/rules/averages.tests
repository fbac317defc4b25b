fn hundredths(units: Units) -> Mean { Mean { units, places: 2 } }

// 145 / 28 is 5.179 and 146 / 28 is 5.214, so 5.18 is possible and 5.19 isn't.
expect fitting_totals(hundredths(518), 28) == Totals { first: 145, last: 145 }
expect fitting_totals(hundredths(519), 28) == Totals { first: 146, last: 145 }
expect fitting_totals(hundredths(-518), 28) == Totals { first: -145, last: -145 }
expect fitting_totals(Mean { units: 4, places: 0 }, 10) == Totals { first: 35, last: 45 }

test "25 / 8 is 3.125, which may be rounded either way" {
  expect fitting_totals(hundredths(each(312, 313)), 8) == Totals { first: 25, last: 25 }
  expect fitting_totals(hundredths(each(311, 314)), 8).is_empty()
}

test "a hundred ratings can give any average of two places" {
  expect is_always_possible(hundredths(350), 100)
  expect not is_always_possible(hundredths(350), 99)
  expect fitting_totals(hundredths(350), 99).is_empty()
}

test "each place is a power of ten" (places: Places) {
  expect units_in_one(places) == Int(10).pow(places)
}
