import ./areas { true_p }

fn estimated(digits: Int, places: u8) -> Df {
  Df { number: Printed { digits, exponent: -Int(places), text: "" }, is_rounded: true }
}

fn counted(digits: Int) -> Df { Df { ..estimated(digits, 0), is_rounded: false } }

test "t(28) = 2.20 allows p from .03584 to .03662" {
  p = Design.t(counted(28)).p_values(Range { low: 2.195, high: 2.205 })
  expect (p.low.to_fixed(5), p.high.to_fixed(5)) == ("0.03584", "0.03662")
}

test "one tail is half of two, or all that's left of that" {
  usual = Range { low: 0.25, high: 0.5 }
  expect Tails.predicted.share_of(usual) == Range { low: 0.125, high: 0.25 }
  expect Tails.opposite.share_of(usual) == Range { low: 0.75, high: 0.875 }
}

test "the bounds for an F with rounded degrees of freedom stay close" {
  p = Design.f(estimated(145, 2), estimated(4060, 2)).p_values(Range.only(5.2))

  // The true ends, from mpmath.
  expect 0.999 < p.low / 0.0170082 <= 1.0
  expect 1.0 <= p.high / 0.0171908 < 1.001
}

type DfThousandths = Int where 1_000 <= it <= 300_000
type SizeThousandths = Int where 0 <= it <= 12_000
type FewPlaces = u8 where it <= 2

fn rounded(thousandths: Int, places: FewPlaces) -> Df {
  unit = Int(10).pow(3 - places)
  estimated((thousandths + unit / 2) / unit, places)
}

test "the true p-value is in the range, however the rest was rounded" (
  a: DfThousandths,
  b: DfThousandths,
  size: SizeThousandths,
  df_places: FewPlaces,
  places: FewPlaces,
) {
  sizes = Reported { relation: :equal, number: rounded(size, places).number }.sizes()
  (first, second) = (rounded(a, df_places), rounded(b, df_places))
  (true_a, true_b, true_size) = (F64(a) / 1000.0, F64(b) / 1000.0, F64(size) / 1000.0)
  for range in [sizes, Range.only(true_size)] {
    expect Design.t(first).p_values(range).has(Distribution.t(true_a).p_value(true_size))
    expect Design.f(first, second)
      .p_values(range)
      .has(Distribution.f(true_a, true_b).p_value(true_size))
    expect Design.chi_square(first)
      .p_values(range)
      .has(Distribution.chi_square(true_a).p_value(true_size))
  }
}

// With the statistic exact, nothing but the degrees of freedom can widen the range.
test "an F's range holds the true p-value at each end of its degrees of freedom" {
  (effect, error) = (each(1, 2, 30), each(1, 3, 200))
  for size in [0.001, 0.2, 1.0, 3.0, 40.0] {
    p = Design.f(estimated(effect, 0), estimated(error, 0)).p_values(Range.only(size))
    for (first, second) in [(-0.5, -0.5), (-0.5, 0.5), (0.5, -0.5), (0.5, 0.5)] {
      distribution = Distribution.f(max(1.0, F64(effect) + first), max(1.0, F64(error) + second))
      expect p.has(true_p(distribution, size))
    }
  }
}
