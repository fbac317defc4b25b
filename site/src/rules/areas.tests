// A slow, plain model of the p-values, which adds up the area under each curve. It shares no
// formula with special.stet, so tests can use it to say what an honest author would print.
import ./distributions { Distribution }

const quarter_turn = 1.5707963267948966

// The tanh-sinh rule, whose points crowd toward both ends, where these curves may be steep.
fn area(from: F64, to: F64, height: fn(F64) -> F64) -> F64 {
  var sum = 0.0
  for step in -400..=400 {
    at = F64(step) / 128.0
    spread = quarter_turn * at.sinh()
    x = from + (to - from) / (1.0 + (2.0 * spread).exp())
    sum += height(x.clamp(from, to)) * at.cosh() / (spread.cosh() * spread.cosh())
  }

  sum * (to - from)
}

// The share of the area that's beyond `cut`. As it's a share, a curve's scale doesn't matter.
fn share_beyond(cut: F64, end: F64, height: fn(F64) -> F64) -> F64 {
  tail = area(cut, end, x => height(x))
  tail / (area(0.0, cut, x => height(x)) + tail)
}

// Each curve is drawn over an angle or a radius, which keeps its height finite. This is good for
// 1 to 500 degrees of freedom.
pub fn true_p(distribution: Distribution, size: F64) -> F64 {
  match distribution {
    :t(df) =>
      share_beyond((size / df.sqrt()).atan(), quarter_turn, angle => angle.cos().pow(df - 1.0))
    :f(effect, error) => share_beyond(
      (size * effect / error).sqrt().atan(),
      quarter_turn,
      angle => angle.sin().pow(effect - 1.0) * angle.cos().pow(error - 1.0),
    )
    :chi_square(df) => share_beyond(
      size.sqrt(),
      max(size, df).sqrt() + 12.0,
      radius => (radius / df.sqrt()).pow(df - 1.0) * ((df - radius * radius) / 2.0).exp(),
    )
  }
}
