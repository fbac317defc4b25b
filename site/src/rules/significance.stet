// Whether a test's statistic, its degrees of freedom and its p-value could all be true.
import ./distributions { Distribution }
import ./printed { Printed, Reported }
import ./range { Range, no_values }
import ./special { incomplete_beta }

// The p-values are tested to seven digits for degrees of freedom in this range.
pub const usable_df = Range { low: 1.0, high: 1e7 }

// A recomputed range is widened by this much, so that the computer's own rounding can't flag a
// test.
const relative_margin = 1e-6
const absolute_margin = 1e-300

// Degrees of freedom are a count, unless a method such as Welch's has estimated them.
pub data Df { number: Printed, is_rounded: Bool }

pub fn Df.range(self) -> Range {
  // A count stands for itself, and an estimate for whatever rounds to it, though none is below 1.
  claim every df: F64 {
    result.has(df)
      == if @is_rounded { df >= 1.0 and @number.rounding().has(df) } else { df == @number.value() }
  }

  if not @is_rounded { return Range.only(@number.value()) }
  rounding = @number.rounding()
  Range { low: max(usable_df.low, rounding.low), high: rounding.high }
}

pub type Design = t(df: Df) | f(effect: Df, error: Df) | chi_square(df: Df)

pub fn Design.distribution(self) -> Distribution {
  match self {
    :t(df) => :t(df.number.value())
    :f(effect, error) => :f(effect.number.value(), error.number.value())
    :chi_square(df) => :chi_square(df.number.value())
  }
}

// Only a comparison of two things has a direction, and so can be one-tailed.
pub fn Design.has_direction(self) -> Bool {
  match self {
    :t(_) => true
    :f(df, _) | :chi_square(df) => df.number.value() == 1.0
  }
}

// The usual p-values, for every statistic in `sizes` and all the degrees of freedom that were
// meant.
pub fn Design.p_values(self, sizes: Range) -> Range {
  // As the degrees of freedom grow, t's tail shrinks and chi-square's grows.
  exact = match self {
    :t(df) => Range {
      low: Distribution.t(df.range().high).p_value(sizes.high),
      high: Distribution.t(df.range().low).p_value(sizes.low),
    }
    :chi_square(df) => Range {
      low: Distribution.chi_square(df.range().low).p_value(sizes.high),
      high: Distribution.chi_square(df.range().high).p_value(sizes.low),
    }
    :f(effect, error) => f_p_values(effect.range(), error.range(), sizes)
  }

  with_margin(exact)
}

pub fn with_margin(computed: Range) -> Range {
  // Each end allows for the one part in ten million by which the tests let it miss a true p-value.
  claim if 0.0 <= computed.low <= 1.0 { result.low <= computed.low * (1.0 - 2e-7) }
  claim if 0.0 <= computed.high <= 1.0 { result.high >= min(1.0, computed.high * (1.0 + 2e-7)) }

  // And it's too narrow to hide a mistake.
  claim if 0.0 <= computed.low <= 1.0 { result.low >= computed.low * (1.0 - 2e-6) - 1e-299 }
  claim if 0.0 <= computed.high <= 1.0 { result.high <= computed.high * (1.0 + 2e-6) + 1e-299 }

  Range {
    low: max(0.0, computed.low * (1.0 - relative_margin) - absolute_margin),
    high: min(1.0, computed.high * (1.0 + relative_margin) + absolute_margin),
  }
}

// F's tail can rise and then fall with its degrees of freedom, so their ends aren't enough. But the
// beta function moves one way with each of its own arguments, and that bounds the tail from
// outside. Slicing the ranges keeps those bounds close.
fn f_p_values(effect_df: Range, error_df: Range, sizes: Range) -> Range {
  var all = no_values
  for effect in effect_df.slices(16) {
    for error in error_df.slices(16) {
      all = all.joined(Range {
        low: incomplete_beta(
          error.high / 2.0,
          effect.low / 2.0,
          sizes.high * effect.high / error.low,
        ),
        high: incomplete_beta(
          error.low / 2.0,
          effect.high / 2.0,
          sizes.low * effect.low / error.high,
        ),
      })
    }
  }

  all
}

// What a p-value counts. `usual` is both tails of t, or the upper tail of F or chi-square. The
// others are for a one-tailed test, whose effect went the predicted way or the opposite way.
pub type Tails = usual | predicted | opposite

// The p-value on this reading, of a statistic whose usual one is `p`.
pub spec fn Tails.p_value(self, p: F64) -> F64 {
  claim if 0.0 <= p <= 1.0 { 0.0 <= result <= 1.0 }

  match self {
    :usual => p
    :predicted => p / 2.0
    :opposite => 1.0 - p / 2.0
  }
}

pub fn Tails.share_of(self, usual: Range) -> Range {
  claim every p: F64 {
    if usual.has(p) { result.has(@p_value(p)) }
  }

  // It's no wider than it has to be.
  claim every end in [result.low, result.high] {
    identical(end, @p_value(usual.low)) or identical(end, @p_value(usual.high))
  }

  match self {
    :usual => usual
    :predicted => Range { low: usual.low / 2.0, high: usual.high / 2.0 }
    :opposite => Range { low: 1.0 - usual.high / 2.0, high: 1.0 - usual.low / 2.0 }
  }
}

// The p-values that a statistic allows, on one reading of its tails.
pub data Recomputed { tails: Tails, p: Range }

// Returns the first reading that could agree with the printed p-value.
pub fn first_agreeing(readings: [Recomputed], printed: Range) -> Recomputed? {
  // If even one p-value fits both the statistic and what was printed, the test isn't flagged.
  claim every reading in readings {
    every p: F64 {
      if reading.p.has(p) and printed.has(p) { result is not none }
    }
  }

  claim if result is some(found) {
    readings.any(reading => identical(reading, found)) and found.p.overlaps(printed)
  }

  for reading in readings {
    if reading.p.overlaps(printed) { return reading }
  }

  none
}
