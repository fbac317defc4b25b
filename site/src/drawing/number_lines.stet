import ../wording/figures
import ./scales { Band, Comparison, Ruler }

pub view ComparisonLine(comparison: Comparison) {
  <figure>
    <div class="comparison" aria-hidden="true">
      <div class="names"><span>"Printed p"</span><span>"Recomputed"</span></div>
      <div class="track">
        <Bar band={comparison.printed} class="shadow"/>
        <Bar band={comparison.printed} class="bar printed"/>
        <Bar band={comparison.recomputed} class="bar recomputed"/>
        for at, tick in comparison.ticks key at {
          <span class="tick" style.left="{tick.position}%">{tick.label}</span>
        }
      </div>
    </div>
    <figcaption>"The numbers agree if the two bars overlap at all."</figcaption>
  </figure>
}

pub view RulerLine(ruler: Ruler, printed: Str) {
  <figure>
    <div class="ruler track" aria-hidden="true">
      <Bar band={ruler.printed} class="shadow"/>
      for dot in ruler.dots {
        <span class="dot" class.fits={dot.fits} style.left="{dot.position}%">
          <b>{dot.average}</b>
          <span>"total {figures.total(dot.total)}"</span>
        </span>
      }
    </div>
    <figcaption>"Each dot is a possible average. The shaded band rounds to {printed}."</figcaption>
  </figure>
}

view Bar(band: Band, ...div) {<div style.left="{band.left}%" style.width="{band.width}%" ...></div>}
