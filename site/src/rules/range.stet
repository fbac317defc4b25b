// All the numbers from `low` to `high`, with both ends. It's empty if `low` is the greater.
pub data Range { low: F64, high: F64 }

pub const no_values = Range { low: 1.0, high: 0.0 }

pub fn Range.only(value: F64) -> Range { Range { low: value, high: value } }

pub fn Range.has(self, value: F64) -> Bool { @low <= value <= @high }

pub fn Range.is_empty(self) -> Bool { not (@low <= @high) }

pub fn Range.overlaps(self, other: Range) -> Bool {
  claim if result {
    @has(other.low) and other.has(other.low) or @has(@low) and other.has(@low)
  }

  claim every value: F64 {
    if @has(value) and other.has(value) { result }
  }

  not @is_empty() and not other.is_empty() and @low <= other.high and other.low <= @high
}

// The smallest range that holds both.
pub fn Range.joined(self, other: Range) -> Range {
  Range { low: min(@low, other.low), high: max(@high, other.high) }
}

// The value that's this fraction of the way from `low` to `high`.
pub fn Range.at(self, fraction: F64) -> F64 { @low + (@high - @low) * fraction }

// Cuts the range into equal slices. A single value is left whole.
pub fn Range.slices(self, count: u8) -> List<Range> {
  if @low == @high { return [self] }
  List.filled_by(count, i => Range {
    low: @at(F64(i) / F64(count)),
    high: @at(F64(i + 1) / F64(count)),
  })
}
