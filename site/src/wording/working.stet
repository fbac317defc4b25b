// Explains how each result was checked, or why it wasn't.
import ../reading/finding { Average, Obstacle }
import ../rules/averages { Count, fitting_totals, is_always_possible }
import ../rules/printed { Reported }
import ../rules/ratings { Answer }
import ../rules/significance { Design, Df }
import ../rules/verdict { Test }
import ./figures
import ./phrases { method_name, p_value_name, unadjusted_fit }

// A line of the working: what's being worked out, and what it comes to.
pub data Step { words: Text, value: Text }

pub table obstacle_reason(obstacle: Obstacle) -> Str {
  :no_df           => "No degrees of freedom were found, so the p-value can’t be recomputed."
  :unclear_df      => "The degrees of freedom couldn’t be read. A t or chi-square test needs one number and an F test needs two, each from 1 to 10 million."
  :unclear_number  => "A number or a sign here couldn’t be read with confidence. If pasting damaged it, or it has a decimal comma, edit the text and check again."
  :negative        => "This statistic can’t be negative, so no p-value follows from it."
  :several_tests   => "This sums up several tests, whose own numbers aren’t given."
  :other_test      => "Only t, F and chi-square tests are recomputed."
  :lone_p          => "No t, F or chi-square test comes directly before this p-value."
  :unknown_form    => "This looks like a result, but isn’t in a form that the page reads, such as “t(28) = 2.20, p = .036”."
  :percentage      => "This is a percentage, and not an average rating."
  :too_many_digits => "This average has too many digits to check."
}

pub fn test_conclusion(reported: Test) -> Str {
  match reported.verdict() {
    :agrees(_) => "These numbers could all be true."
    :disagrees => "No values within the printed rounding agree."
    :no_p_value => "No p-value was found beside this statistic, so there is nothing to compare."
    :adjusted => "The p-values differ, but the sentence mentions a correction or a resampling method, which could explain that."
    :depends_on_sign => "The p-values differ if this threshold is about the size of t, as it usually is. But a t far enough on the other side of zero would agree."
    :another_way => "A p-value that was obtained in another way needn’t follow from the statistic, so it isn’t checked."
    :needs(:count) => "Enter the number of comparisons, as a whole number from 1 up."
    :needs(:count_or_blank) =>
      "Enter the number of comparisons as a whole number from 1 up, or leave it blank."
    :needs(:epsilon) =>
      "Enter ε as it was printed. It can’t be above 1, or below 1 ÷ the first degrees of freedom."
  }
}

pub fn symbol(design: Design) -> Str {
  match design {
    :t(_) => "t"
    :f(_, _) => "F"
    :chi_square(_) => "χ²"
  }
}

pub fn test_steps(reported: Test) -> List<Step> {
  var steps: List<Step> = [
    Step {
      words: "{symbol(reported.design)} {reported.statistic.written()} stands for a size of",
      value: figures.sizes(reported.statistic.sizes()),
    },
    Step {
      words: "With df = {degrees(reported.design)}, that gives a {p_value_name(reported)} of",
      value: figures.unadjusted_p(reported),
    },
  ]
  if reported.origin is :sphericity(correction) {
    steps.push(Step {
      words: "ε = {correction.epsilon.text} stands for",
      value: figures.epsilons(correction),
    })
  }

  if reported.is_adjusted() and method_name(reported) is some(name) {
    steps.push(Step {
      words: "With {name}, the p-value becomes",
      value: figures.recomputed_p(reported),
    })
  }

  if reported.p is some(p) { steps.push(printed_step(p)) }
  steps
}

fn degrees(design: Design) -> Text {
  match design {
    :t(df) | :chi_square(df) => df_text(df)
    :f(effect, error) => "{df_text(effect)} and {df_text(error)}"
  }
}

fn df_text(df: Df) -> Text {
  if df.is_rounded { figures.sizes(df.range()) } else { df.number.text }
}

fn printed_step(p: Reported) -> Step {
  range = p.probabilities()
  Step {
    words: "The printed p {p.written()} stands for",
    value: if range.is_empty() { "no probability" } else { figures.printed_p(range) },
  }
}

// Whatever else an editor would want to know about a test.
pub fn test_remarks(reported: Test) -> List<Text> {
  var remarks = List<Text>()
  if reported.verdict() is :disagrees {
    if reported.crosses_threshold() {
      remarks.push(
        "The two p-values are on opposite sides of .05, so this may bear on a conclusion."
      )
    }

    if unadjusted_fit(reported) is some(sentence) {
      reason = if reported.origin is :sphericity(_) {
        "The authors may have left it uncorrected."
      } else {
        "Authors often lower their threshold, and leave the p-value as it is."
      }

      remarks.push("{sentence} {reason}")
    }

    if reported.would_agree_one_tailed() {
      reason = if reported.has_chosen_tails {
        "you chose two tails"
      } else {
        "the passage doesn’t say that it was"
      }

      remarks.push("They would agree if the test was one-tailed, but {reason}.")
    }
  }

  is_mismatch = reported.verdict() is :disagrees | :adjusted | :depends_on_sign
  if is_mismatch and not reported.named_corrections.is_empty() {
    names = reported.named_corrections.map(name => "“{name}”").join(" and ")
    remarks.push("The passage mentions {names}, which may bear on how this p-value was obtained.")
  }

  if reported.best_reading().tails != :usual and not reported.has_chosen_tails {
    remarks.push("This is read as a one-tailed test, since the passage mentions one.")
  }

  if reported.best_reading().tails == :opposite {
    remarks.push("The p-value fits an effect that went against the prediction.")
  }

  remarks
}

pub fn average_conclusion(average: Average, answer: Answer) -> Str {
  match ratings.verdict(average.mean, answer) {
    :unconfirmed =>
      "This average is checked only if you confirm that its ratings were whole numbers."
    :not_whole =>
      "Values that aren’t whole numbers can have any average, so there is nothing to check."
    :needs_size => "Enter how many people gave ratings, and how many each gave."
    :impossible => "No whole-number total gives this average for that many ratings."
    :possible if answer.count() is some(count) and is_always_possible(average.mean, count) => "This average is possible. But with this many ratings, so is any other printed to the same precision."
    :possible => "Whole-number ratings could give this average."
  }
}

pub fn average_steps(average: Average, count: Count) -> List<Step> {
  mean = average.mean
  totals = fitting_totals(mean, count)
  (first, last) = (figures.total(totals.first), figures.total(totals.last))
  fitting = if totals.is_empty() {
    "none"
  } else if first == last {
    first
  } else {
    "{first} to {last}"
  }

  var steps: List<Step> = [
    Step {
      words: "{average.text} stands for an average of",
      value: figures.rounding_times(mean, 1),
    },
    Step {
      words: "So {count.with_noun("rating", "ratings")} would add up to",
      value: figures.rounding_times(mean, count),
    },
    Step { words: "Whole totals in that range", value: fitting },
  ]

  examples: List<Int> = if totals.is_empty() {
    [totals.last, totals.first]
  } else {
    [(totals.first + totals.last) / 2]
  }

  for total in examples {
    steps.push(Step {
      words: "A total of {figures.total(total)} would give",
      value: figures.average(total, count, mean),
    })
  }

  steps
}
