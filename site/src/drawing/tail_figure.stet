import ../rules/verdict { Test }
import ../wording/working { symbol }
import ./curve { Point, curve_for }

pub view TailFigure(reported: Test) {
  drawn = curve_for(reported) else return

  <figure>
    <div class="plot" aria-hidden="true">
      <svg viewBox="0 0 100 100" preserveAspectRatio="none">
        for at, tail in drawn.tails key at {
          <polygon class="tail" points={path(drawn.area(tail))}/>
        }
        <polyline points={path(drawn.outline)}/>
      </svg>
      if drawn.marker is some(marker) {
        <span
          class="marker"
          class.leftward={marker > 82.0 or 18.0 < marker < 50.0 and reported.design is :t(_)}
          style.left="{marker}%"
        >
          "{symbol(reported.design)} {reported.statistic.written()}"
        </span>
      }
    </div>
    <figcaption>
      "The curve is what chance alone would give. "
      if drawn.marker is none {
        "This statistic is far beyond it."
      } else if reported.origin is :unstated | :unadjusted {
        "The p-value is its shaded share."
      } else {
        "The unadjusted p-value is its shaded share."
      }
    </figcaption>
  </figure>
}

fn path(points: [Point]) -> Text {
  points.map(point => "{point.x.to_fixed(2)},{point.y.to_fixed(2)}").join(" ")
}
