// Confirms the unanswered averages at once, or takes that back, and says why any are left.
import ../answers { Doubt }
import ../desk
import ../wording/outcomes { left_out }

pub view AllRatings() {
  live offered = desk.results.count(result => desk.notes.would_confirm(result))
  live doubts = desk.results.filter_map(result => desk.notes.doubt_about(result))
  live confirmed = desk.results.count(result => desk.notes.answer_for(result).is_said_of_all)

  if @offered == 0 and @confirmed == 0 and @doubts.is_empty() { return }

  // Each button goes once it's pressed, and this then gets the focus.
  <div class="all-ratings" role="group" aria-label="Whole-number ratings" tabindex="-1">
    if @offered > 0 {
      <div class="offer is-waiting">
        <button class="small" aria-describedby="would-confirm" on.click={desk.confirm_all()}>
          "All the ratings were whole numbers"
        </button>
        <span id="would-confirm">"Confirms {@offered.with_noun("average", "averages")}"</span>
      </div>
    }
    for doubt in Doubt.all {
      count = @doubts.count(other => other == doubt)
      if count > 0 {
        <p class="left-out is-waiting">{left_out(doubt, count)}</p>
      }
    }
    if @confirmed > 0 {
      <div class="said is-unchecked">
        <span id="has-confirmed">
          "You confirmed whole numbers here for {@confirmed.with_noun("average", "averages")}."
        </span>
        <button class="small" aria-describedby="has-confirmed" on.click={desk.take_back_all()}>
          "Take it back"
        </button>
      </div>
    }
  </div>
}
