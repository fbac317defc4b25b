// The incomplete beta and gamma functions, from which the tails of t, F and chi-square follow.
// A small tail is worked out directly, and not as one minus the rest, so it keeps its precision.

const tolerance = 1e-15

// Ten million degrees of freedom, the most that the page takes, need about 20,000 terms.
const max_terms = 200_000

// Evaluates b0 + a1 / (b1 + a2 / (b2 + …)) by Lentz's method, where `term(n)` is (an, bn).
fn continued_fraction(b0: F64, term: fn(Int) -> (F64, F64)) -> F64 {
  var value = away_from_zero(b0), upper = away_from_zero(b0), lower = 0.0
  for n in 1..max_terms {
    (a, b) = term(n)
    lower = 1.0 / away_from_zero(b + a * lower)
    upper = away_from_zero(b + a / upper)
    value *= upper * lower
    if (upper * lower - 1.0).abs() < tolerance { return value }
  }

  panic("a continued fraction didn't converge")
}

fn away_from_zero(x: F64) -> F64 {
  if x.abs() < 1e-300 { 1e-300 } else { x }
}

// The regularized incomplete beta function I(x; a, b), at x = 1 / (1 + ratio). Taking the ratio
// keeps both x and 1 - x precise.
pub fn incomplete_beta(a: F64, b: F64, ratio: F64) -> F64 {
  if ratio <= 0.0 { return 1.0 }
  if not ratio.is_finite() { return 0.0 }

  (x, rest) = (1.0 / (1.0 + ratio), ratio / (1.0 + ratio))
  log_beta = a.ln_gamma() + b.ln_gamma() - (a + b).ln_gamma()
  front = (a * x.ln() + b * rest.ln() - log_beta).exp()

  // The fraction converges quickly only below the distribution's peak.
  if x < (a + 1.0) / (a + b + 2.0) {
    front / (a * beta_fraction(a, b, x))
  } else {
    1.0 - front / (b * beta_fraction(b, a, rest))
  }
}

fn beta_fraction(a: F64, b: F64, x: F64) -> F64 {
  continued_fraction(1.0, n => {
    m = F64(n / 2)
    numerator = if n % 2 == 0 { m * (b - m) } else { -(a + m) * (a + b + m) }
    (numerator * x / ((a + F64(n) - 1.0) * (a + F64(n))), 1.0)
  })
}

// The regularized upper incomplete gamma function Q(a, x).
pub fn upper_gamma(a: F64, x: F64) -> F64 {
  if x <= 0.0 { return 1.0 }
  if not x.is_finite() { return 0.0 }

  front = (a * x.ln() - x - a.ln_gamma()).exp()
  if x < a + 1.0 { return 1.0 - front * lower_gamma_series(a, x) }
  front / continued_fraction(x + 1.0 - a, n => (F64(n) * (a - F64(n)), x + F64(2 * n + 1) - a))
}

fn lower_gamma_series(a: F64, x: F64) -> F64 {
  var term = 1.0 / a, sum = 1.0 / a
  for n in 1..max_terms {
    term *= x / (a + F64(n))
    sum += term
    if term <= sum * tolerance { return sum }
  }

  panic("a series didn't converge")
}
