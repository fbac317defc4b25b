// How each result came out, in a few words for its row of the table.
import ../answers { Doubt, Notes }
import ../choices { Method }
import ../identities { Result }
import ../reading/finding { Average, Obstacle }
import ../rules/averages { is_always_possible }
import ../rules/ratings { Answer }
import ../rules/verdict { Test }
import ./figures
import ./phrases { with_method }

pub fn outcome_of(result: Result, notes: Notes) -> Text {
  if notes.doubt_about(result) is some(doubt) { return doubt_outcome(doubt) }
  match result.subject {
    :test(reported) =>
      test_outcome(notes.answered(result, reported), notes.choice_for(result).method)
    :average(average) => average_outcome(average, notes.answer_for(result))
    :unreadable(obstacle) => obstacle_outcome(obstacle)
  }
}

fn test_outcome(reported: Test, method: Method) -> Text {
  tails = if reported.best_reading().tails == :usual { "" } else { ", one-tailed" }
  recomputed = "Recomputed p: {figures.recomputed_p(reported)}{tails}{with_method(reported)}"
  match reported.verdict() {
    :no_p_value => "No p-value to compare. {recomputed}"
    :adjusted => "May be adjusted. {recomputed}"
    :depends_on_sign => "Depends on the sign of t. {recomputed}"
    :another_way => "Obtained in another way, such as an exact test"
    :needs(:epsilon) => "{method.label}: needs a possible ε"
    :needs(_) => "{method.label}: needs the number of comparisons"
    :agrees(_) | :disagrees => recomputed
  }
}

fn average_outcome(average: Average, answer: Answer) -> Text {
  if answer.ratings == :unanswered { return "Were the ratings whole numbers?" }
  if answer.ratings == :not_whole { return "Not confirmed as whole numbers" }
  count = answer.count() else return "Needs the number of ratings"
  size = count.with_noun("rating", "ratings")
  if is_always_possible(average.mean, count) { return "Any average is possible with {size}" }
  if ratings.verdict(average.mean, answer) == :possible {
    "Possible with {size}"
  } else {
    "Not possible with {size}"
  }
}

table doubt_outcome(doubt: Doubt) -> Str {
  :guessed_size => "Which sample size is it?"
  :measurement  => "An age or a measurement. Were its values whole numbers?"
}

// Why confirming all leaves this many averages.
pub fn left_out(doubt: Doubt, count: Int) -> Text {
  reason = match doubt {
    :guessed_size => "has no sample size of its own, and the passage states several."
    :measurement => "is an age or has a unit of measurement, so it may not be of ratings."
  }

  subject = if count == 1 { "It" } else { "Each" }
  "{count.with_noun("average is", "averages are")} left to confirm singly. {subject} {reason}"
}

table obstacle_outcome(obstacle: Obstacle) -> Str {
  :no_df           => "No degrees of freedom"
  :unclear_df      => "Unreadable degrees of freedom"
  :unclear_number  => "Unreadable number"
  :negative        => "Negative statistic"
  :several_tests   => "Several tests at once"
  :other_test      => "Another kind of test"
  :lone_p          => "No statistic beside it"
  :unknown_form    => "An unfamiliar form"
  :percentage      => "A percentage"
  :too_many_digits => "Too many digits"
}
