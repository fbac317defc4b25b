// Asks about an average's ratings, and shows the working once they're confirmed as whole numbers.
import ../desk
import ../drawing/number_lines { RulerLine }
import ../drawing/scales
import ../identities { Result }
import ../reading/finding { Average }
import ../rules/ratings { Ratings }
import ../wording/working { average_conclusion, average_steps }
import ./panel { Conclusion, Steps }

pub view AverageWorking(result: Result, average: Average) {
  var answer = desk.notes.answer_for(result)
  var size_in_field = desk.notes.answer_for(result).sample_size

  fn save() { desk.answer(result, @answer) }

  fn save_size() {
    @answer.type_size(@size_in_field)
    save()
  }

  fn choose(choice: Ratings) {
    @answer.say(choice)
    save()
  }

  <Conclusion text={average_conclusion(average, @answer)}/>
  <div class="sizes">
    <label>
      "Sample size"
      <input
        inputmode="numeric"
        aria-label="Sample size"
        aria-describedby="people-hint"
        value={edit @size_in_field}
        on.input={save_size()}
      />
      <small id="people-hint">{source_of_size(result, average)}</small>
    </label>
    <label>
      "Ratings per person"
      <input
        inputmode="numeric"
        aria-label="Ratings per person"
        aria-describedby="items-hint"
        value={edit @answer.items}
        on.input={save()}
      />
      <small id="items-hint">"More than 1 if each score averages several items."</small>
    </label>
  </div>
  <div class="question" role="group" aria-labelledby="whole-question">
    <p id="whole-question">"Was every rating a whole number, as on a scale of 1 to 7?"</p>
    <div class="row">
      <button aria-pressed={@answer.ratings == :whole} on.click={choose(:whole)}>
        "Yes, whole numbers"
      </button>
      <button aria-pressed={@answer.ratings == :not_whole} on.click={choose(:not_whole)}>
        "No, or not sure"
      </button>
    </div>
  </div>
  if @answer.ratings == :whole and @answer.count() is some(count) {
    <Steps steps={average_steps(average, count)}/>
    if scales.ruler(average.mean, count) is some(ruler) {
      <RulerLine ruler={ruler} printed={average.text}/>
    }
  }
}

fn source_of_size(result: Result, average: Average) -> Text {
  stated = average.suggestion.stated() else return "None was found in or before this sentence."
  place = if stated.span.start < result.sentence.start {
    "An earlier sentence"
  } else {
    "This sentence"
  }

  others = if average.suggestion is :guess_among_several(_) {
    ", but the passage states other sizes too"
  } else {
    ""
  }

  "{place} says “{stated.span.text_in(desk.passage)}”{others}. Check that it’s the same group."
}
