// Applies the corrections and the labels that a passage has to each of its tests.
import ../rules/significance { Design, Df }
import ../rules/verdict { Test }
import ./corrections { Correction }
import ./labels { Label }
import ./tokens { Span }
import ./vocabulary/correction_words { Kind }

// What's said anywhere in the passage, and so may be true of any of its tests. `mentions_one_tail`
// leaves out the labels that belong to one test.
pub type Methods { kinds: Set<Kind>, mentions_one_tail: Bool }

pub fn Methods.new() -> Methods { Methods { kinds: Set<Kind>(), mentions_one_tail: false } }

pub fn Methods.note(edit self, corrections: [Correction], labels: [Label]) {
  for correction in corrections { _ = @kinds.add(correction.kind) }
  if labels.has(Label { tails: :one, owner: :nobody }) { @mentions_one_tail = true }
}

// Applies what the passage says, and the corrections and labels of its own sentence, to the test at
// `span`.
pub fn Methods.apply(
  self,
  edit reported: Test,
  span: Span,
  corrections: [Correction],
  labels: [Label],
) {
  // The printed numbers stay as they were read.
  claim reported.statistic == old reported.statistic and reported.p == old reported.p
  claim reported.design == @with_estimates(old reported.design)

  // Only a correction in the test's own sentence can excuse it, and a "pbonf" only if it's its own.
  claim reported.may_be_adjusted == any correction in corrections {
    correction.kind is :adjustment | :sphericity
      or (correction.kind == :corrected_p and span.start <= correction.span.start < span.end)
  }

  // A test is held to one tail only by a label of its own. It keeps its two tails if its label says
  // so, or if one-tailed tests aren't mentioned.
  spec ones = labels.filter(label => label.tails == :one)
  spec says_one = any label in ones { label.owner == :test(span) }
  spec says_two = any label in labels { label.tails == :two and label.owner == :test(span) }
  claim if old reported.sidedness == :two { (reported.sidedness == :one) == says_one }
  claim if not says_one and (says_two or (ones.is_empty() and not @mentions_one_tail)) {
    reported.sidedness == old reported.sidedness
  }

  claim if @mentions_one_tail and not says_two { reported.sidedness != :two }

  // A label may be meant for its neighbours too, but not for one that gives that p-value
  // separately.
  may_share_label = labels.any(label => label.tails == :one)
    and not labels.has(Label { tails: :one, owner: :second_p(span) })
  is_two_tailed = labels.has(Label { tails: :two, owner: :test(span) })
  if labels.has(Label { tails: :one, owner: :test(span) }) {
    reported.sidedness = :one
  } else if (@mentions_one_tail or may_share_label) and not is_two_tailed {
    reported.sidedness = :either
  }

  // After a sphericity correction, authors often print the uncorrected degrees of freedom.
  reported.may_be_adjusted = corrections.any(
    correction => correction.kind is :adjustment | :sphericity
  )
    or corrections.any(
      correction => correction.kind == :corrected_p and span.has(correction.span.start)
    )
  reported.design = @with_estimates(reported.design)
}

// Estimated degrees of freedom may have been rounded to whole numbers.
fn Methods.with_estimates(self, design: Design) -> Design {
  // Welch's method and its kin estimate the error's, and a sphericity correction both of an F's.
  spec error_is_estimated = @kinds.has(:estimated_error_df)
  spec both_are = @kinds.has(:sphericity)
  claim match (design, result) {
    (:t(before), :t(after)) => is_read_as(before, after, error_is_estimated)
    (:f(effect, error), :f(new_effect, new_error)) => is_read_as(effect, new_effect, both_are)
      and is_read_as(error, new_error, both_are or error_is_estimated)
    (:chi_square(before), :chi_square(after)) => after == before
    else => false
  }

  match design {
    :f(effect, error) if @kinds.has(:sphericity) => :f(rounded(effect), rounded(error))
    :f(effect, error) if @kinds.has(:estimated_error_df) => :f(effect, rounded(error))
    :t(df) if @kinds.has(:estimated_error_df) => :t(rounded(df))
    else => design
  }
}

spec fn is_read_as(before: Df, after: Df, is_estimated: Bool) -> Bool {
  after.number == before.number and after.is_rounded == (before.is_rounded or is_estimated)
}

fn rounded(df: Df) -> Df { Df { ..df, is_rounded: true } }
