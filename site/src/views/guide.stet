import ../drawing/number_lines { ComparisonLine }
import ../drawing/scales
import ../drawing/tail_figure { TailFigure }
import ../identities { results_in }
import ../review { Status }
import ../wording/figures

const specimen = "t(54) = 1.79, p = .03"

table meaning(status: Status) -> Str {
  :flagged    => "No values within the printed rounding agree."
  :waiting    => "An average, checked once you say that its ratings were whole numbers, or a test whose adjustment needs a number."
  :unchecked  => "Unreadable, incomplete, or another kind of test."
  :consistent => "The numbers could all be true."
}

pub view Guide() {
  <aside aria-label="How it works">
    <h2>"Could these numbers all be true?"</h2>
    <p>
      "The page recomputes the " <i>"p"</i> "-value of each " <i>"t"</i> ", " <i>"F"</i>
      " and chi-square test, checks that averages of whole-number ratings are possible, and drafts neutral queries for the authors."
    </p>
    <Specimen/>
    <dl>
      for status in Status.all {
        <dt class="is-{status.name} underlined">{status.label}</dt>
        <dd>{meaning(status)}</dd>
      }
    </dl>
  </aside>
}

// A flagged test, which is worked out by the same code as any other.
view Specimen() {
  :test(reported) = results_in(specimen)[0].subject else return
  comparison = scales.comparison(reported) else return

  <div class="specimen paper is-flagged">
    <p class="excerpt">"… recalled more ideas, " <span class="underlined">{specimen}</span> "."</p>
    <TailFigure reported={reported}/>
    <ComparisonLine comparison={comparison}/>
    <p>
      "However 1.79 was rounded, it gives a p-value of "
      <strong>{figures.recomputed_p(reported)}</strong> "."
    </p>
  </div>
}
