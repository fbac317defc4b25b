// Numbers as a manuscript prints them, and the values that each could stand for.
import ./bounds { Bounds, Fraction, is_float_for }
import ./range { Range, no_values }

pub type Digits = Int where -100_000_000_000_000_000 <= it <= 100_000_000_000_000_000
pub type Exponent = Int where -9_999 <= it <= 99

// The number digits × 10^exponent. The exponent records its precision: 2.20 is 220 × 10^-2.
pub data Printed { digits: Digits, exponent: Exponent, text: Text }

pub fn Printed.value(self) -> F64 { F64.from_decimal(@digits, @exponent) }

// Whether the value is within half a unit of the last digit. A tie may have gone either way.
pub spec fn Printed.is_rounded_from(self, value: Fraction) -> Bool {
  -value.bottom <= 2 * (value.top - @digits * value.bottom) <= value.bottom
}

fn Printed.bounds(self) -> Bounds {
  claim every value: Fraction { result.has(value) == @is_rounded_from(value) }

  Bounds { low: 10 * @digits - 5, high: 10 * @digits + 5 }
}

pub fn Printed.rounding(self) -> Range {
  claim every value: Fraction {
    every float: F64 {
      if @is_rounded_from(value) and is_float_for(float, value, @exponent) { result.has(float) }
    }
  }

  @bounds().range(@exponent)
}

spec fn ten_to(power: Int) -> Int {
  claim result >= 1

  if power <= 0 { 1 } else { 10 * ten_to(power - 1) }
}

// Whether a value that's counted in this number's last digit is from 0 to 1.
pub spec fn Printed.is_probability(self, value: Fraction) -> Bool {
  0 <= value.top * ten_to(@exponent) <= value.bottom * ten_to(-@exponent)
}

// This doesn't go by the nearest float, which for .99999999999999999 is 1.
fn Printed.is_one_or_more(self) -> Bool {
  claim result == (@digits >= ten_to(-@exponent))

  var whole_part: Int = @digits
  for place in 0..max(0, -@exponent) {
    invariant (whole_part >= ten_to(-@exponent - place)) == (@digits >= ten_to(-@exponent))

    if whole_part <= 0 { return false }
    whole_part /= 10
  }

  whole_part >= 1
}

pub table Relation | sign: Str {
  equal            | "="
  below            | "<"
  at_most          | "≤"
  above            | ">"
  at_least         | "≥"
}

// The right-hand side of "t = 2.20" or "p < .05". After "=" the number has been rounded. After any
// other sign it's a threshold, and is exact.
pub data Reported { relation: Relation, number: Printed }

pub fn Reported.written(self) -> Text { "{@relation.sign} {@number.text}" }

// Whether an honest author could print this for the value.
pub spec fn Reported.is_true_of(self, value: Fraction) -> Bool {
  threshold = @number.digits * value.bottom
  match @relation {
    :equal => @number.is_rounded_from(value)
    :below => value.top < threshold
    :at_most => value.top <= threshold
    :above => value.top > threshold
    :at_least => value.top >= threshold
  }
}

// A range has both of its ends, so "p < .05" also lets in .05 itself, and nothing else that's
// false.
spec fn Reported.allows(self, value: Fraction) -> Bool {
  @is_true_of(value) or value.top == @number.digits * value.bottom
}

fn Reported.bounds(self) -> Bounds {
  claim every value: Fraction { result.has(value) == @allows(value) }

  match @relation {
    :equal => @number.bounds()
    :below | :at_most => Bounds { low: none, high: 10 * @number.digits }
    :above | :at_least => Bounds { low: 10 * @number.digits, high: none }
  }
}

// By convention "t < 1" and "t > −1" are about t's size, so neither is said of a t of 3 or −3.
spec fn Reported.limits_size(self) -> Bool {
  (@relation is :below | :at_most and @number.digits > 0)
    or (@relation is :above | :at_least and @number.digits < 0)
}

// Whether `sizes` goes by that convention, and so leaves out some values that fit to the letter.
pub fn Reported.is_read_as_size(self) -> Bool {
  claim result == @limits_size()

  @relation != :equal and @size_bounds().high is not none
}

pub spec fn Reported.is_true_of_statistic(self, value: Fraction) -> Bool {
  @is_true_of(value) and if @limits_size() { @is_true_of(value.negated()) }
}

fn Reported.size_bounds(self) -> Bounds {
  // These are the sizes of the statistics that could be printed this way, and no others.
  claim every size: Fraction {
    (plus, minus) = (@allows(size), @allows(size.negated()))
    result.has(size)
      == (size.top >= 0 and if @limits_size() { plus and minus } else { plus or minus })
  }

  tenths = 10 * @number.digits.abs()
  if @relation == :equal { return Bounds { low: max(0, tenths - 5), high: tenths + 5 } }

  is_toward_zero = (@relation is :below | :at_most) == (@number.digits > 0)
  if is_toward_zero and tenths > 0 {
    Bounds { low: 0, high: tenths }
  } else {
    Bounds { low: tenths, high: none }
  }
}

// How far from zero a statistic could be.
pub fn Reported.sizes(self) -> Range {
  // A statistic that was printed honestly is never left out.
  claim every value: Fraction {
    every size: F64 {
      if @is_true_of_statistic(value) and is_float_for(size, value.size(), @number.exponent) {
        result.has(size)
      }
    }
  }

  @size_bounds().range(@number.exponent)
}

// The probabilities that a p-value could be. There are none for "p < .000" or "p = 1.2".
pub fn Reported.probabilities(self) -> Range {
  // A p-value that was printed honestly is never left out.
  claim every value: Fraction {
    every p: F64 {
      if @number.is_probability(value)
          and @is_true_of(value)
          and 0.0 <= p <= 1.0
          and is_float_for(p, value, @number.exponent) {
        result.has(p)
      }
    }
  }

  // Nothing is let in but a probability that's within the exact bounds.
  claim every p: F64 {
    if result.has(p) { 0.0 <= p <= 1.0 and @bounds().range(@number.exponent).has(p) }
  }

  claim if @relation == :below and @number.digits <= 0 { result.is_empty() }
  claim if @relation == :above and @number.digits >= ten_to(-@number.exponent) { result.is_empty() }

  values = match @relation {
    :below if @number.digits <= 0 => no_values
    :above if @number.is_one_or_more() => no_values
    else => @bounds().range(@number.exponent)
  }

  Range { low: max(0.0, values.low), high: min(1.0, values.high) }
}
