// The correction of Greenhouse and Geisser, or of Huynh and Feldt, which multiplies both of an F's
// degrees of freedom by ε.
import ./printed { Printed }
import ./range { Range, no_values }
import ./significance { Design, Df, with_margin }
import ./special { incomplete_beta }

// An F's degrees of freedom from before the correction, which are counts.
pub data Uncorrected { effect: Printed, error: Printed }

// Returns none if the test can't take the correction. Decimals show that it's been made already.
pub fn Uncorrected.of(design: Design) -> Uncorrected? {
  claim (result is not none)
    == (design is :f(effect, error)
      and effect.number.exponent == 0
      and error.number.exponent == 0
      and effect.number.digits >= 2)
  claim if result is some(counts) {
    design is :f(effect, error) and counts.effect == effect.number and counts.error == error.number
  }

  :f(effect, error) = design else return none
  are_whole = effect.number.exponent == 0 and error.number.exponent == 0
  if not are_whole or effect.number.digits < 2 { return none }
  Uncorrected { effect: effect.number, error: error.number }
}

pub fn Uncorrected.design(self) -> Design {
  :f(Df { number: @effect, is_rounded: false }, Df { number: @error, is_rounded: false })
}

pub data Sphericity { counts: Uncorrected, epsilon: Printed }

// The values that ε could have. There are none if it's impossible.
pub fn Sphericity.epsilons(self) -> Range {
  claim every epsilon: F64 {
    result.has(epsilon)
      == (@epsilon.rounding().has(epsilon) and 1.0 / @counts.effect.value() <= epsilon <= 1.0)
  }

  rounding = @epsilon.rounding()
  Range { low: max(1.0 / @counts.effect.value(), rounding.low), high: min(1.0, rounding.high) }
}

// The p-values for every statistic in `sizes` and every ε. As with any F, the tail is bounded from
// outside, a slice at a time. But here the ratio of the degrees of freedom is exact, as ε cancels.
pub fn Sphericity.p_values(self, sizes: Range) -> Range {
  (effect, error) = (@counts.effect.value(), @counts.error.value())
  var all = no_values
  for epsilon in @epsilons().slices(250) {
    all = all.joined(Range {
      low: incomplete_beta(
        epsilon.high * error / 2.0,
        epsilon.low * effect / 2.0,
        sizes.high * effect / error,
      ),
      high: incomplete_beta(
        epsilon.low * error / 2.0,
        epsilon.high * effect / 2.0,
        sizes.low * effect / error,
      ),
    })
  }

  with_margin(all)
}
