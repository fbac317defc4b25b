import ./areas { true_p }

// These p-values were worked out independently, to 40 digits, with the Python library mpmath.
const references: List<(Distribution, F64, F64)> = [
  (:t(1.0), 0.001, 0.99936338044),
  (:t(1.0), 12.706, 0.0500008023581),
  (:t(1.0), 1000000.0, 6.36619772367e-7),
  (:t(2.0), 4.3, 0.0500571541171),
  (:t(5.0), 0.5, 0.638298871641),
  (:t(17.43), 2.11, 0.049598024639),
  (:t(28.0), 2.2, 0.0362254847788),
  (:t(28.0), 40.0, 2.98572140753e-26),
  (:t(120.0), 1.98, 0.0499920755775),
  (:t(1000.0), 30.0, 1.5374687444e-141),
  (:t(100000.0), 1.7, 0.0891340352487),
  (:t(10000000.0), 0.01, 0.99202128757),
  (:t(10000000.0), 1.7, 0.0891309566144),
  (:t(10000000.0), 1.96, 0.0499958180253),
  (:t(10000000.0), 9.0, 2.25755616539e-19),
  (:f(1.0, 1.0), 161.4, 0.0500073481396),
  (:f(2.0, 57.0), 3.16, 0.0499479375725),
  (:f(1.45, 40.6), 5.2, 0.0170992417162),
  (:f(3.0, 8.0), 0.02, 0.995841216997),
  (:f(12.0, 300.0), 25.0, 1.5814478885e-38),
  (:f(500.0, 4.0), 1.1, 0.541676167113),
  (:f(200.0, 200.0), 1.3, 0.0321398877827),
  (:f(4.0, 10000000.0), 2.4, 0.0477326049374),
  (:f(10000000.0, 10000000.0), 1.0, 0.5),
  (:f(10000000.0, 10000000.0), 1.001, 0.0570135147042),
  (:chi_square(1.0), 0.0001, 0.992021287371),
  (:chi_square(1.0), 2.99, 0.0837801685033),
  (:chi_square(1.0), 3.84, 0.0500435212487),
  (:chi_square(1.0), 1000.0, 1.7958327848e-219),
  (:chi_square(2.5), 7.0, 0.0483336052726),
  (:chi_square(10.0), 3.0, 0.981424063778),
  (:chi_square(10.0), 18.31, 0.0499541663437),
  (:chi_square(250.0), 310.5, 0.0054941183507),
  (:chi_square(100000.0), 100700.0, 0.0590145347609),
  (:chi_square(10000000.0), 10000000.0, 0.499940529196),
  (:chi_square(10000000.0), 10000003.0, 0.499672910643),
  (:chi_square(10000000.0), 10009000.0, 0.0221096091327),
]

test "p-values match the references to seven digits" {
  for (distribution, size, expected) in references {
    expect (distribution.p_value(size) / expected).is_near(1.0, 1e-7)
  }
}

test "a statistic of zero has p = 1, and an endless one has p = 0" {
  distribution = each(Distribution.t(9.0), Distribution.f(2.0, 9.0), Distribution.chi_square(3.0))
  expect distribution.p_value(0.0) == 1.0
  expect distribution.p_value(F64.infinity()) == 0.0
}

type Df = Int where 1 <= it <= 10_000_000

test "p is a probability, and falls as the statistic grows" (a: Df, b: Df, hundredths: u32) {
  size = F64(hundredths) / 100.0
  for distribution in [Distribution.t(F64(a)), :f(F64(a), F64(b)), :chi_square(F64(a))] {
    expect 0.0 <= distribution.p_value(size * 1.1 + 0.1) <= distribution.p_value(size) <= 1.0
  }
}

test "with two degrees of freedom, p has a closed form" (df: Df, hundredths: u16) {
  (size, error_df) = (F64(hundredths) / 100.0, F64(df))
  expect (Distribution.chi_square(2.0).p_value(size) / (-size / 2.0).exp()).is_near(1.0, 1e-7)
  expected = (-error_df / 2.0 * (2.0 * size / error_df).log1p()).exp()
  expect (Distribution.f(2.0, error_df).p_value(size) / expected).is_near(1.0, 1e-7)
}

test "the model that other tests rely on matches the references too" {
  for (distribution, size, expected) in references {
    is_small = match distribution {
      :t(df) | :chi_square(df) | :f(_, df) => df <= 500.0
    }

    if is_small {
      expect (true_p(distribution, size) / expected).is_near(1.0, 1e-9)
    }
  }
}

type DfThousandths = Int where 1_000 <= it <= 500_000

test "p-values match the model to seven digits, for fractional degrees of freedom too" (
  a: DfThousandths,
  b: DfThousandths,
  thousandths: u16,
) {
  (first, second, size) = (F64(a) / 1000.0, F64(b) / 1000.0, F64(thousandths) / 1000.0)
  cases: List<(Distribution, F64)> = [
    (:t(first), size / 4.0),
    (:f(first, second), size / 8.0),
    (:chi_square(first), size),
    (:chi_square(first), first + size),
  ]
  for (distribution, statistic) in cases {
    expect (distribution.p_value(statistic) / true_p(distribution, statistic)).is_near(1.0, 1e-7)
  }
}
