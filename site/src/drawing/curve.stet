// Lays out a distribution's curve with its tail shaded, in a box that's 100 wide and 100 high.
import ../rules/distributions { Distribution }
import ../rules/range { Range }
import ../rules/verdict { Test }
import ./scales { position_in }

pub data Point { x: F64, y: F64 }

// `marker` is where the statistic falls, or none if that's beyond the box.
pub data Curve { outline: List<Point>, tails: List<Range>, marker: F64? }

const columns = 160

// A bound or a one-tailed reading has no single area to shade, so it gets no curve.
pub fn curve_for(reported: Test) -> Curve? {
  if reported.statistic.relation != :equal or reported.best_reading().tails != :usual {
    return none
  }

  (distribution, value) = (reported.design.distribution(), reported.statistic.number.value())
  window = window_for(distribution, value.abs())
  var tails: List<Range> = [Range { low: position_in(window, value.abs()), high: 100.0 }]
  if distribution is :t(_) {
    tails.push(Range { low: 0.0, high: position_in(window, -value.abs()) })
  }

  Curve {
    outline: outline(distribution, window),
    tails,
    marker: if window.has(value) { position_in(window, value) } else { none },
  }
}

// Takes in the body of the curve, and the statistic too unless that would squash it.
fn window_for(distribution: Distribution, size: F64) -> Range {
  var body = 1.0
  while distribution.p_value(body) > 0.05 { body *= 1.05 }
  reach = (size * 1.25).clamp(body * 1.8, body * 4.0)
  Range { low: if distribution is :t(_) { -reach } else { 0.0 }, high: reach }
}

// A column's height is the chance of landing in it, so the curve comes from the p-values
// themselves.
fn outline(distribution: Distribution, window: Range) -> List<Point> {
  chances = window.slices(columns).map(
    column => (
      distribution.p_value(column.low.abs()) - distribution.p_value(column.high.abs())
    ).abs()
  )

  // With one degree of freedom, F and chi-square have no limit at zero, so that spike is cut off.
  peak = chances[2..].max() else panic("there are many columns")
  List.filled_by(columns, at => Point {
    x: 100.0 * F64(at) / F64(columns - 1),
    y: 100.0 - 96.0 * min(2.0, chances[at] / peak),
  })
}

// The shape under the curve, between two positions.
pub fn Curve.area(self, between: Range) -> List<Point> {
  var shape: List<Point> = [Point { x: between.low, y: 100.0 }, @point_at(between.low)]
  shape += @outline.filter(point => between.has(point.x))
  shape + [@point_at(between.high), Point { x: between.high, y: 100.0 }]
}

fn Curve.point_at(self, x: F64) -> Point {
  Point {
    x,
    y: @outline.min_by(point => (point.x - x).abs().ordered_bits())?.y
      else panic("a curve has points"),
  }
}
