// Lays out the two number lines. Positions are percentages of a line's width.
import ../rules/averages { Count, Mean, fitting_totals, is_always_possible, units_in_one }
import ../rules/range { Range }
import ../rules/verdict { Test }
import ../wording/figures

pub data Band { left: F64, width: F64 }
pub data Tick { position: F64, label: Text }

pub fn position_in(window: Range, value: F64) -> F64 {
  (100.0 * (value - window.low) / (window.high - window.low)).clamp(0.0, 100.0).round_to(2)
}

fn band_in(window: Range, values: Range) -> Band {
  left = position_in(window, values.low)
  Band { left, width: (position_in(window, values.high) - left).round_to(2) }
}

// The printed and recomputed p-values, on one scale.
pub data Comparison { printed: Band, recomputed: Band, ticks: List<Tick> }

pub fn comparison(reported: Test) -> Comparison? {
  p = try reported.p
  if not reported.can_be_compared() { return none }
  (printed, recomputed) = (p.probabilities(), reported.best_reading().p)

  // "p > .05" runs on to 1, and showing all of that would hide a near miss.
  both = recomputed.joined(
    if p.relation is :above | :at_least { Range.only(printed.low) } else { printed }
  )
  if printed.is_empty() or both.high < figures.smallest_p { return none }

  // An adjusted range can be just the number 1, as can the printed one.
  shown = both.joined(Range.only(min(both.high, 0.999999)))
  window = Range { low: max(0.0, shown.at(-0.25)), high: min(1.0, shown.at(1.25)) }
  Comparison {
    printed: band_in(window, printed),
    recomputed: band_in(window, recomputed),
    ticks: ticks_in(window),
  }
}

// A few round numbers, which are 1, 2 or 5 times a power of ten apart.
fn ticks_in(window: Range) -> List<Tick> {
  least_step = (window.high - window.low) / 4.5
  power = least_step.log10().floor().to_int_clamped(-320, 0)
  multiple = [1, 2, 5].first_where(n => F64.from_decimal(n, power) >= least_step) else 10
  first = (window.low / F64.from_decimal(multiple, power)).floor().to_int()
    else panic("the margin keeps a window wide")
  List
    .filled_by(6, at => F64.from_decimal((first + at) * multiple, power))
    .filter(value => window.has(value))
    .map(value => Tick {
      position: position_in(window, value),
      label: figures.exact_probability(value),
    })
}

pub data Dot { key total: Int, position: F64, average: Text, fits: Bool }

// The averages that whole totals can give, around those that round to the printed one.
pub data Ruler { printed: Band, dots: List<Dot> }

// Returns none if the totals are so close together that one always fits.
pub fn ruler(mean: Mean, count: Count) -> Ruler? {
  if is_always_possible(mean, count) { return none }

  totals = fitting_totals(mean, count)
  window = Range { low: F64(totals.first) - 2.5, high: F64(totals.last) + 2.5 }
  var dots = List<Dot>()
  for total in totals.first - 2..=totals.last + 2 {
    dots.push(Dot {
      total,
      position: position_in(window, F64(total)),
      average: figures.average(total, count, mean),
      fits: totals.first <= total <= totals.last,
    })
  }

  per_unit = F64(count) / F64(units_in_one(mean.places))
  sums = Range { low: (F64(mean.units) - 0.5) * per_unit, high: (F64(mean.units) + 0.5) * per_unit }
  Ruler { printed: band_in(window, sums), dots }
}
