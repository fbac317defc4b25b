// Asks how a test's p-value was obtained.
import ../choices { TailCount }
import ../desk
import ../identities { Result }
import ../rules/verdict { Test }
import ./sharing { Sharing }

pub view MethodQuestion(result: Result, reported: Test) {
  var choice = desk.notes.choice_for(result)

  fn save() { desk.choose(result, @choice) }

  fn save_method() {
    if @choice.method == :sphericity and reported.printed_epsilon is some(printed) {
      @choice.epsilon = printed
    }

    save()
  }

  <div class="fields">
    <label class="method">
      "How was the p-value obtained?"
      <select
        aria-label="How was the p-value obtained?"
        value={edit @choice.method}
        on.change={save_method()}
      >
        for method in choices.methods_for(reported.design) {
          <option value={method.name}>{method.label}</option>
        }
      </select>
    </label>
    if reported.design is :t(_) {
      <label>
        "Tails"
        <select aria-label="Tails" value={edit @choice.tails} on.change={save()}>
          for tails in TailCount.all { <option value={tails.name}>{tails.label}</option> }
        </select>
      </label>
    }
    if @choice.method is :bonferroni | :sidak | :up_to_bonferroni {
      <label>
        "Number of comparisons"
        <input
          inputmode="numeric"
          aria-label="Number of comparisons"
          placeholder={if @choice.method == :up_to_bonferroni { "Blank if unknown" } else { "" }}
          value={edit @choice.comparisons}
          on.input={save()}
        />
      </label>
    } else if @choice.method == :sphericity {
      <label>
        "Epsilon (ε)"
        <input
          inputmode="decimal"
          aria-label="Epsilon (ε)"
          value={edit @choice.epsilon}
          on.input={save()}
        />
      </label>
    }
  </div>
  if @choice.method != :sphericity { <Sharing source={result}/> }
}
