// The phrases that the table, the working and the queries have in common.
import unicode
import ../choices { Method }
import ../identities { Result }
import ../rules/verdict { Test }

// The result as it was printed, on one line.
pub fn quote(result: Result, passage: Str) -> Text {
  unicode.words(result.span.text_in(passage)).join(" ")
}

pub fn p_value_name(reported: Test) -> Str {
  if reported.best_reading().tails != :usual { return "one-tailed p-value" }
  if reported.design is :t(_) { "two-tailed p-value" } else { "p-value" }
}

// The method that a recomputed range assumes, with its m or ε, if the user has given one.
pub fn method_name(reported: Test) -> Text? {
  match reported.origin {
    :unstated | :another_way | :incomplete(_) => none
    :unadjusted => "no adjustment"
    :sphericity(correction) => "a sphericity correction of ε = {correction.epsilon.text}"
    :comparisons(adjustment) => {
      method: Method = match adjustment {
        :bonferroni(_) => :bonferroni
        :sidak(_) => :sidak
        :up_to_bonferroni(_) => :up_to_bonferroni
      }

      count =
        adjustment.count()?.with_noun("comparison", "comparisons") else "any number of comparisons"
      "a {method.label} adjustment for {count}"
    }
  }
}

// The same, to follow a range.
pub fn with_method(reported: Test) -> Text {
  if method_name(reported) is some(name) { ", with {name}" } else { "" }
}

// What to say of a flagged test that would agree unadjusted.
pub fn unadjusted_fit(reported: Test) -> Text? {
  if not reported.would_agree_unadjusted() { return none }
  "The printed p {try reported.p?.written()} fits the unadjusted test."
}
