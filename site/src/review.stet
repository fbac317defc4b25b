// Gives each result its status, under what the user has said about it.
import ./answers { Notes }
import ./identities { Result }
import ./rules/ratings

pub table Status | label: Str {
  flagged        | "Flagged"
  waiting        | "To confirm"
  unchecked      | "Unchecked"
  consistent     | "Consistent"
}

pub fn status_of(item: Result, notes: Notes) -> Status {
  // Nothing is flagged or passed unless it was read and checked.
  claim if item.subject is :unreadable(_) { result == :unchecked }
  claim if item.subject is :test(reported) {
    verdict = notes.answered(item, reported).verdict()
    (result == :flagged) == (verdict is :disagrees)
      and (result == :consistent) == (verdict is :agrees(_))
      and (result == :waiting) == (verdict is :needs(_))
  }

  claim if item.subject is :average(average) and result is :flagged | :consistent {
    notes.answers.get(item.identity) is some(answer)
      and answer.ratings == :whole
      and (result == :flagged) == (ratings.verdict(average.mean, answer) == :impossible)
  }

  // And a confirmed average isn't left waiting.
  claim if item.subject is :average(_) and notes.answers.get(item.identity) is some(answer) {
    (result is :flagged | :consistent) == (answer.ratings == :whole and answer.count() is not none)
  }

  match item.subject {
    :unreadable(_) => :unchecked
    :test(reported) => match notes.answered(item, reported).verdict() {
      :agrees(_) => :consistent
      :disagrees => :flagged
      :needs(_) => :waiting
      :no_p_value | :adjusted | :depends_on_sign | :another_way => :unchecked
    }
    :average(average) => match ratings.verdict(average.mean, notes.answer_for(item)) {
      :possible => :consistent
      :impossible => :flagged
      :unconfirmed | :needs_size => :waiting
      :not_whole => :unchecked
    }
  }
}

// Whatever is said of other results, a test's status follows from its own answer.
pub proof fn only_its_own_answer_counts(before: Notes, after: Notes, item: Result) {
  require item.subject is :test(_)
  require before.choices.get(item.identity) == after.choices.get(item.identity)

  claim status_of(item, before) == status_of(item, after)
}
