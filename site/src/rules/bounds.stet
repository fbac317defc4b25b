// The values that a printed number could stand for, in whole numbers. Floats would round them, and
// then nothing exact could be proved.
import ./printed { Exponent }
import ./range { Range }

// A true value, counted in units of a printed number's last digit. If 2.197 was printed as 2.20,
// it's 2197 / 10.
pub spec data Fraction { top: Int, bottom: Int } where bottom > 0

pub spec fn Fraction.negated(self) -> Fraction { Fraction { ..self, top: -@top } }

pub spec fn Fraction.size(self) -> Fraction {
  if @top < 0 { @negated() } else { self }
}

// Both ends are included, and are counted in tenths of the last digit. An end that's none is open.
pub data Bounds { low: Int?, high: Int? }

pub spec fn Bounds.has(self, value: Fraction) -> Bool {
  (if @low is some(low) { low * value.bottom <= 10 * value.top })
    and (if @high is some(high) { 10 * value.top <= high * value.bottom })
}

// Whether `float` is in the same order as `value` among the decimals that could be a bound. The
// nearest float to a value always is, since rounding never swaps two numbers.
pub spec fn is_float_for(float: F64, value: Fraction, exponent: Exponent) -> Bool {
  float.is_finite() and every tenths: Int {
    end = F64.from_decimal(tenths, exponent - 1)
    (if tenths * value.bottom <= 10 * value.top { end <= float })
      and (if 10 * value.top <= tenths * value.bottom { float <= end })
  }
}

// The same values as floats, where the last digit is worth 10^exponent.
pub fn Bounds.range(self, exponent: Exponent) -> Range {
  claim every value: Fraction {
    every float: F64 {
      if @has(value) and is_float_for(float, value, exponent) { result.has(float) }
    }
  }

  Range {
    low: @low.map(tenths => F64.from_decimal(tenths, exponent - 1)) else -F64.infinity(),
    high: @high.map(tenths => F64.from_decimal(tenths, exponent - 1)) else F64.infinity(),
  }
}
