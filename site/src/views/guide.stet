import ../review { Status }

table meaning(status: Status) -> Str {
  :flagged    => "No values within the printed rounding agree."
  :waiting    => "An average, checked once you say that its ratings were whole numbers."
  :unchecked  => "Unreadable, incomplete, or another kind of test."
  :consistent => "The numbers could all be true."
}

pub view Guide() {
  <aside aria-label="How it works">
    <h2>"Could these numbers all be true?"</h2>
    <p>
      "The page recomputes the " <i>"p"</i> "-value of each " <i>"t"</i> ", " <i>"F"</i>
      " and chi-square test, checks that averages of whole-number ratings are possible, and drafts neutral queries for the authors."
    </p>
    <dl>
      for status in Status.all {
        <dt class="is-{status.name} underlined">{status.label}</dt>
        <dd>{meaning(status)}</dd>
      }
    </dl>
  </aside>
}
