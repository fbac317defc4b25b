// What a passage says about its methods, where that changes which p-values could be right.
import ../rules/significance { Design, Df }
import ../rules/verdict { Test }
import ./correction_names
import ./cursor { Cursor }
import ./labels { Label }
import ./lists
import ./p_values
import ./spelling
import ./tokens { Span, Token }

type Cue = adjusted | corrected_p | estimated_error_df | sphericity

table cue_of(word: Str, next: Str) -> Cue? {
  "bonferroni" or "holm" or "tukey" or "hsd" or "dunnett" or "howell" | _   => :adjusted
  "sidak" or "scheffe" or "fdr" or "fwe" or "hochberg" | _                  => :adjusted
  "corrected" or "correcting" or "correction" or "corrections" | _          => :adjusted
  "adjustment" or "adjustments" or "padj" or "p_adj" | _                    => :adjusted
  "familywise" or "multiplicity" or "keuls" | _                             => :adjusted
  "permutation" or "permutations" or "carlo" | _                            => :adjusted
  "bootstrap" or "bootstrapped" or "bootstrapping" | _                      => :adjusted
  "εgg" or "ε_gg" or "εhf" or "ε_hf"        | _                             => :adjusted
  "epsilongg" or "epsilon_gg" or "epsilonhf" or "epsilon_hf" | _            => :adjusted
  "gg" or "hf" or "sphericity"              | "adjusted"                    => :adjusted
  // With another word after them, these are something else, such as "adjusted means" or "ε²".
  "adjusted"                                | "p" or ""                     => :adjusted
  "ε" or "epsilon"                          | "" or "gg" or "hf"            => :adjusted
  "multiple"                                | "comparison" or "comparisons" => :adjusted
  "multiple"                                | "testing" or "tests"          => :adjusted
  "false"                                   | "discovery"                   => :adjusted
  "family"                                  | "wise"                        => :adjusted
  "welch" or "satterthwaite" or "kenward"   | _                             => :estimated_error_df
  "unequal"                                 | "variance" or "variances"     => :estimated_error_df
  "geisser" or "feldt"                      | _                             => :sphericity
  _                                         | _                             => none
}

pub data Mention { cue: Cue, span: Span }

pub fn Mention.is_correction(self) -> Bool { @cue is :adjusted | :corrected_p | :sphericity }

pub fn mentions(sentence: [Token], passage: Str) -> List<Mention> {
  // A hyphen at a line's end may break one word or join two, so both readings are searched.
  var found = method_mentions(spelling.mended(sentence, passage))
  ends = Set.of(found.map(mention => mention.span.end))
  found.extend(method_mentions(sentence).filter(mention => not ends.has(mention.span.end)))
  found.sort_by(mention => mention.span.start)
  found
}

fn method_mentions(sentence: [Token]) -> List<Mention> {
  var found = List<Mention>()
  for at, token in sentence {
    var cursor = Cursor { tokens: sentence, at }
    if cursor.sees_word(p_values.corrected_names) {
      found.push(Mention { cue: :corrected_p, span: token.span })
    } else if read_cue(edit cursor) is some(cue) {
      found.push(Mention { cue, span: correction_names.whole_name(Cursor { ..cursor, at }) })
    }
  }

  found
}

fn read_cue(edit cursor: Cursor) -> Cue? {
  word = Text(cursor.peek().spelling())
  cursor.at += 1
  if word is "adjust" | "adjusted" | "adjusting" and cursor.skip_word(["for"]) {
    return if sees_comparisons(cursor) { :adjusted } else { none }
  }

  _ = cursor.skip(:mark('-'))
  cue_of(word, cursor.peek().spelling())
}

const adjusted_for: List<Text> = [
  "comparisons", "contrasts", "hypotheses", "nonsphericity", "sphericity", "testing", "tests",
]

// These begin "three comparisons" and the like, and don't begin the name of a covariate.
const counting_words: List<Text> = [
  "all", "both", "eight", "eighteen", "eleven", "fifteen", "five", "four", "fourteen", "multiple",
  "nine", "nineteen", "non", "number", "pairwise", "planned", "post", "seven", "seventeen",
  "several", "six", "sixteen", "ten", "the", "these", "thirteen", "thirty", "three", "twelve",
  "twenty", "two", "violated", "violation", "violations",
]

// No more tokens than this come between "adjusted for" and "comparisons".
const max_count = 8

// Whether what follows "adjusted for" is comparisons or sphericity, and not just a covariate.
fn sees_comparisons(take cursor: Cursor) -> Bool {
  var is_first = true, is_counted = false
  for _ in 0..=max_count {
    if cursor.sees_word(adjusted_for) { return is_first or is_counted }
    if cursor.peek() is not :word(_) | :number(_) | :mark('-') { return false }
    if cursor.sees_word(lists.prepositions) { return false }
    if is_first {
      is_counted = cursor.peek() is :number(_) or cursor.sees_word(counting_words)
    }

    is_first = cursor.sees_word(["and"])
    cursor.at += 1
  }

  false
}

// What's said anywhere in the passage, and so may be true of any of its tests. `mentions_one_tail`
// leaves out the labels that belong to one test.
pub type Methods { cues: Set<Cue>, mentions_one_tail: Bool }

pub fn Methods.new() -> Methods { Methods { cues: Set<Cue>(), mentions_one_tail: false } }

pub fn Methods.note(edit self, mentioned: [Mention], labels: [Label]) {
  for mention in mentioned { _ = @cues.add(mention.cue) }
  if labels.has(Label { tails: :one, owner: :nobody }) { @mentions_one_tail = true }
}

// Applies what the passage says, and what's `nearby` in its own sentence, to the test at `span`.
pub fn Methods.apply(self, edit reported: Test, span: Span, nearby: [Mention], labels: [Label]) {
  // The printed numbers stay as they were read.
  claim reported.statistic == old reported.statistic and reported.p == old reported.p
  claim reported.design == @with_estimates(old reported.design)

  // Only a correction in the test's own sentence can excuse it, and a "pbonf" only if it's its own.
  claim reported.may_be_adjusted == any mention in nearby {
    mention.cue is :adjusted | :sphericity
      or (mention.cue == :corrected_p and span.start <= mention.span.start < span.end)
  }

  // A test is held to one tail only by a label of its own. It keeps its two tails if its label says
  // so, or if one-tailed tests aren't mentioned.
  spec ones = labels.filter(label => label.tails == :one)
  spec says_one = any label in ones { label.owner == :test(span) }
  spec says_two = any label in labels { label.tails == :two and label.owner == :test(span) }
  claim if old reported.sidedness == :two { (reported.sidedness == :one) == says_one }
  claim if not says_one and (says_two or (ones.is_empty() and not @mentions_one_tail)) {
    reported.sidedness == old reported.sidedness
  }

  claim if @mentions_one_tail and not says_two { reported.sidedness != :two }

  // A label may be meant for its neighbours too, but not for one that gives that p-value
  // separately.
  may_share_label = labels.any(label => label.tails == :one)
    and not labels.has(Label { tails: :one, owner: :second_p(span) })
  is_two_tailed = labels.has(Label { tails: :two, owner: :test(span) })
  if labels.has(Label { tails: :one, owner: :test(span) }) {
    reported.sidedness = :one
  } else if (@mentions_one_tail or may_share_label) and not is_two_tailed {
    reported.sidedness = :either
  }

  // After a sphericity correction, authors often print the uncorrected degrees of freedom.
  reported.may_be_adjusted = nearby.any(mention => mention.cue is :adjusted | :sphericity)
    or nearby.any(mention => mention.cue == :corrected_p and span.has(mention.span.start))
  reported.design = @with_estimates(reported.design)
}

// Estimated degrees of freedom may have been rounded to whole numbers.
fn Methods.with_estimates(self, design: Design) -> Design {
  // Welch's method and its kin estimate the error's, and a sphericity correction both of an F's.
  spec error_is_estimated = @cues.has(:estimated_error_df)
  spec both_are = @cues.has(:sphericity)
  claim match (design, result) {
    (:t(before), :t(after)) => is_read_as(before, after, error_is_estimated)
    (:f(effect, error), :f(new_effect, new_error)) => is_read_as(effect, new_effect, both_are)
      and is_read_as(error, new_error, both_are or error_is_estimated)
    (:chi_square(before), :chi_square(after)) => after == before
    else => false
  }

  match design {
    :f(effect, error) if @cues.has(:sphericity) => :f(rounded(effect), rounded(error))
    :f(effect, error) if @cues.has(:estimated_error_df) => :f(effect, rounded(error))
    :t(df) if @cues.has(:estimated_error_df) => :t(rounded(df))
    else => design
  }
}

spec fn is_read_as(before: Df, after: Df, is_estimated: Bool) -> Bool {
  after.number == before.number and after.is_rounded == (before.is_rounded or is_estimated)
}

fn rounded(df: Df) -> Df { Df { ..df, is_rounded: true } }
