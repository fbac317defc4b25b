// Confirms all the unanswered averages at once, or takes that back.
import ../desk

pub view AllRatings() {
  live unanswered = desk.results.count(result => desk.notes.is_unanswered(result))
  live confirmed = desk.notes.answers.count((_, answer) => answer.is_said_of_all)

  if @unanswered == 0 and @confirmed == 0 { return }

  // Each button goes once it's pressed, and this then gets the focus.
  <div class="all-ratings" role="group" aria-label="Whole-number ratings" tabindex="-1">
    if @unanswered > 0 {
      <div class="offer is-waiting">
        <button class="small" aria-describedby="would-confirm" on.click={desk.confirm_all()}>
          "All the ratings were whole numbers"
        </button>
        <span id="would-confirm">"Confirms {@unanswered.with_noun("average", "averages")}"</span>
      </div>
    }
    if @confirmed > 0 {
      <div class="said is-unchecked">
        <span id="has-confirmed">
          "You confirmed whole numbers here for {@confirmed.with_noun("average", "averages")}."
        </span>
        <button class="small" aria-describedby="has-confirmed" on.click={desk.take_back_all()}>
          "Take it back"
        </button>
      </div>
    }
  </div>
}
