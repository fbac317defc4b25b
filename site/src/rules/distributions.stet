// How each test's statistic is spread when only chance is at work.
import ./special { incomplete_beta, upper_gamma }

pub type Distribution = t(df: F64) | f(effect_df: F64, error_df: F64) | chi_square(df: F64)

// The chance of a statistic at least as far from zero as `size`. For t, that counts both tails.
pub fn Distribution.p_value(self, size: F64) -> F64 {
  match self {
    :t(df) => incomplete_beta(df / 2.0, 0.5, size * size / df)
    :f(effect, error) => incomplete_beta(error / 2.0, effect / 2.0, size * effect / error)
    :chi_square(df) => upper_gamma(df / 2.0, size / 2.0)
  }
}
