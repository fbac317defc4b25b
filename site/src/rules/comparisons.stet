// How a p-value grows when it's adjusted for being one of several comparisons.
import ./range { Range }

pub type Comparisons = Int where it >= 1

// Holm's, Benjamini and Hochberg's, Tukey's and Dunnett's values depend on more than a passage
// prints. So all that's known is that they're `up_to_bonferroni`, even if the count isn't.
pub type Adjustment = bonferroni(Comparisons) | sidak(Comparisons) | up_to_bonferroni(Comparisons?)

pub fn Adjustment.count(self) -> Comparisons? {
  match self {
    :bonferroni(count) | :sidak(count) => count
    :up_to_bonferroni(count) => count
  }
}

// Whether the method could turn p into `adjusted`. The prover can't follow Šidák's logarithm, so
// this has nothing for that method.
pub spec fn Adjustment.may_give(self, p: F64, adjusted: F64) -> Bool {
  match self {
    :bonferroni(count) => adjusted == min(1.0, F64(count) * p)
    :up_to_bonferroni(some(count)) => p <= adjusted <= min(1.0, F64(count) * p)
    :up_to_bonferroni(none) => p <= adjusted <= 1.0
    :sidak(_) => false
  }
}

// What the p-values in `unadjusted` could become.
pub fn Adjustment.applied_to(self, unadjusted: Range) -> Range {
  // It never lowers a p-value or takes it above 1, and one comparison changes nothing.
  spec are_probabilities = 0.0 <= unadjusted.low <= 1.0 and 0.0 <= unadjusted.high <= 1.0
  claim if are_probabilities {
    unadjusted.low <= result.low <= 1.0 and unadjusted.high <= result.high <= 1.0
  }

  claim if are_probabilities and @count() == 1 { result == unadjusted }

  // It holds whatever the method could give, and is no wider than it has to be.
  claim every p: F64 {
    every adjusted: F64 {
      if unadjusted.has(p) and @may_give(p, adjusted) { result.has(adjusted) }
    }
  }

  claim if are_probabilities and self is not :sidak(_) {
    @may_give(unadjusted.low, result.low) and @may_give(unadjusted.high, result.high)
  }

  (low, high) = (unadjusted.low, unadjusted.high)
  match self {
    :bonferroni(count) => Range { low: bonferroni(low, count), high: bonferroni(high, count) }
    :sidak(count) => Range { low: sidak(low, count), high: sidak(high, count) }
    :up_to_bonferroni(some(count)) => Range { low, high: bonferroni(high, count) }
    :up_to_bonferroni(none) => Range { low, high: 1.0 }
  }
}

fn bonferroni(p: F64, count: Comparisons) -> F64 {
  claim if 0.0 <= p <= 1.0 { p <= result <= 1.0 }
  claim if 0.0 <= p <= 1.0 and count == 1 { result == p }

  min(1.0, F64(count) * p)
}

// This is 1 − (1 − p)^count, in a form that doesn't lose a tiny p. That lies between p and
// Bonferroni's value, though the computer's rounding could take it just past either.
fn sidak(p: F64, count: Comparisons) -> F64 {
  claim if 0.0 <= p <= 1.0 { p <= result <= min(1.0, F64(count) * p) }
  claim if 0.0 <= p <= 1.0 and count == 1 { result == p }

  value = -(F64(count) * (-p).log1p()).expm1()
  if value > p { min(value, bonferroni(p, count)) } else { p }
}
