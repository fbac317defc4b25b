// Confirms all the unanswered averages at once.
import ../desk

pub view AllRatings() {
  live unanswered = desk.results.count(result => desk.notes.is_unanswered(result))

  <div class="all-ratings">
    if @unanswered > 0 {
      <div class="offer is-waiting">
        <button class="small" aria-describedby="would-confirm" on.click={desk.confirm_all()}>
          "All the ratings were whole numbers"
        </button>
        <span id="would-confirm">"Confirms {@unanswered.with_noun("average", "averages")}"</span>
      </div>
    }
  </div>
}
