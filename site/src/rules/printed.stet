// Numbers as a manuscript prints them, and the values that each could stand for.
import ./range { Range, no_values }

pub type Digits = Int where -100_000_000_000_000_000 <= it <= 100_000_000_000_000_000
pub type Exponent = Int where -9_999 <= it <= 99

// The number digits × 10^exponent. The exponent records its precision: 2.20 is 220 × 10^-2.
pub data Printed { digits: Digits, exponent: Exponent, text: Text }

pub fn Printed.value(self) -> F64 { F64.from_decimal(@digits, @exponent) }

// Everything within half a unit of the last digit.
pub fn Printed.rounding(self) -> Range {
  Range {
    low: F64.from_decimal(10 * @digits - 5, @exponent - 1),
    high: F64.from_decimal(10 * @digits + 5, @exponent - 1),
  }
}

pub table Relation | sign: Str {
  equal            | "="
  below            | "<"
  at_most          | "≤"
  above            | ">"
  at_least         | "≥"
}

// The right-hand side of "t = 2.20" or "p < .05". After "=" the number has been rounded. After any
// other sign it's a threshold, and is exact.
pub data Reported { relation: Relation, number: Printed }

pub fn Reported.written(self) -> Text { "{@relation.sign} {@number.text}" }

// How far from zero a statistic could be. By convention, "t < 1" is about t's size.
pub fn Reported.sizes(self) -> Range {
  size = Printed { ..@number, digits: @number.digits.abs() }
  if @relation == :equal {
    return Range { low: max(0.0, size.rounding().low), high: size.rounding().high }
  }

  is_toward_zero = (@relation is :below | :at_most) == (@number.digits > 0)
  if is_toward_zero and size.digits > 0 {
    Range { low: 0.0, high: size.value() }
  } else {
    Range { low: size.value(), high: F64.infinity() }
  }
}

// The probabilities that a p-value could be. There are none for "p < .000" or "p = 1.2".
pub fn Reported.probabilities(self) -> Range {
  values = match @relation {
    :equal => @number.rounding()
    :below if @number.digits <= 0 => no_values
    :above if @number.value() >= 1.0 => no_values
    :below | :at_most => Range { low: 0.0, high: @number.value() }
    :above | :at_least => Range { low: @number.value(), high: 1.0 }
  }

  Range { low: max(0.0, values.low), high: min(1.0, values.high) }
}
