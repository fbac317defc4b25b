// Writes numbers for people to read.
import ../rules/averages { Count, Mean }
import ../rules/range { Range }
import ../rules/sphericity { Sphericity }
import ../rules/verdict { Test }

const superscripts: List<Char> = ['⁰', '¹', '²', '³', '⁴', '⁵', '⁶', '⁷', '⁸', '⁹']

// Anything smaller is lost in the margin that's allowed for the computer's own rounding.
pub const smallest_p = 1e-290

// Writes a probability to this many significant digits, as in ".0358" or "1.20 × 10⁻⁷".
pub fn probability(p: F64, digits: Int) -> Text {
  if p < smallest_p { return "0" }
  var power = p.log10().floor().to_int_clamped(-300, 0)

  // Rounding may carry into the next power of ten, as it does from .09999.
  if (p / F64.from_decimal(1, power)).to_fixed(digits - 1).starts_with("10") { power += 1 }
  if power >= -5 { return p.to_fixed(digits - 1 - power).trim_prefix("0") }

  raised = "{-power}".bytes.map(digit => superscripts[digit - '0'])
  "{(p / F64.from_decimal(1, power)).to_fixed(digits - 1)} × 10⁻{Text.from_chars(raised)}"
}

// Writes an end of a printed p-value's rounding in full.
pub fn exact_probability(p: F64) -> Text {
  (digits, _) = p.decimal_digits() else panic("a probability is finite")
  probability(p, "{digits}".size)
}

// The p-values that a printed one stands for.
pub fn printed_p(range: Range) -> Text {
  "{exact_probability(range.low)} to {exact_probability(range.high)}"
}

// The sizes that a printed statistic or a rounded count stands for.
pub fn sizes(range: Range) -> Text {
  if not range.high.is_finite() { return "{range.low} or more" }
  "{range.low} to {range.high}"
}

// The values that an ε stands for. The least that it can be may have no last digit, as with a
// third.
pub fn epsilons(correction: Sphericity) -> Text {
  range = correction.epsilons()
  is_least = range.low > correction.epsilon.rounding().low
  low = if is_least { "1 ÷ {correction.counts.effect.text}" } else { exact_probability(range.low) }
  "{low} to {exact_probability(range.high)}"
}

// The p-values that a test's statistic allows.
pub fn recomputed_p(reported: Test) -> Text {
  p_range(reported.best_reading().p, digits_to_tell_apart(reported))
}

// The same, before any adjustment.
pub fn unadjusted_p(reported: Test) -> Text {
  if not reported.is_adjusted() { return recomputed_p(reported) }
  p_range(reported.before_adjusting(reported.best_reading().tails), 3)
}

fn p_range(range: Range, digits: Int) -> Text {
  if range.high < smallest_p { return "practically 0" }

  (low, high) = (probability(range.low, digits), probability(range.high, digits))
  if low == high { "about {low}" } else { "{low} to {high}" }
}

// A test that misses by a hair needs more digits, or the two ranges would seem to touch.
fn digits_to_tell_apart(reported: Test) -> Int {
  if reported.verdict() is not :disagrees { return 3 }
  printed = reported.p?.probabilities() else return 3
  recomputed = reported.best_reading().p
  (near, edge) = if recomputed.high < printed.low {
    (recomputed.high, printed.low)
  } else {
    (recomputed.low, printed.high)
  }

  var digits = 3
  while digits < 8 and probability(near, digits) == probability(edge, digits) { digits += 1 }
  digits
}

// Writes total / count with two more places than the printed average has.
pub fn average(total: Int, count: Count, mean: Mean) -> Text {
  signed((F64(total) / F64(count)).to_fixed(mean.places + 2))
}

pub fn total(value: Int) -> Text { signed(value.with_commas()) }

// The values that round to `mean`, each multiplied by `count`. The arithmetic is exact.
pub fn rounding_times(mean: Mean, count: Count) -> Text {
  "{half_units((2 * mean.units - 1) * count, mean)} to {half_units((2 * mean.units + 1) * count, mean)}"
}

fn half_units(halves: Int, mean: Mean) -> Text {
  in_one = 2 * averages.units_in_one(mean.places)
  fraction = (halves.abs() % in_one * 5).zero_pad(mean.places + 1)
  size = "{halves.abs() / in_one}.{fraction}".without_trailing_zeros().with_commas()
  if halves < 0 { "−{size}" } else { size }
}

fn signed(number: Str) -> Text { number.replace("-", "−") }
