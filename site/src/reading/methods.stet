// What a passage says about its methods, where that changes which p-values could be right.
import ../rules/significance { Design, Df }
import ../rules/verdict { Sidedness, Test }
import ./correction_names
import ./cursor { Cursor }
import ./finding { Found }
import ./labels
import ./lists
import ./p_values
import ./spelling
import ./tokens { Span, Token, position_of }

type Cue = one_tailed | two_tailed | adjusted | corrected_p | estimated_error_df | sphericity

table cue_of(word: Str, next: Str) -> Cue? {
  "bonferroni" or "holm" or "tukey" or "hsd" or "dunnett" or "howell" | _   => :adjusted
  "sidak" or "scheffe" or "fdr" or "fwe" or "hochberg" | _                  => :adjusted
  "corrected" or "correcting" or "correction" or "corrections" | _          => :adjusted
  "adjustment" or "adjustments" or "padj" or "p_adj" | _                    => :adjusted
  "familywise" or "multiplicity" or "keuls" | _                             => :adjusted
  "permutation" or "permutations" or "carlo" | _                            => :adjusted
  "bootstrap" or "bootstrapped" or "bootstrapping" | _                      => :adjusted
  "εgg" or "ε_gg" or "εhf" or "ε_hf"        | _                             => :adjusted
  "epsilongg" or "epsilon_gg" or "epsilonhf" or "epsilon_hf" | _            => :adjusted
  "gg" or "hf" or "sphericity"              | "adjusted"                    => :adjusted
  // With another word after them, these are something else, such as "adjusted means" or "ε²".
  "adjusted"                                | "p" or ""                     => :adjusted
  "ε" or "epsilon"                          | "" or "gg" or "hf"            => :adjusted
  "multiple"                                | "comparison" or "comparisons" => :adjusted
  "multiple"                                | "testing" or "tests"          => :adjusted
  "false"                                   | "discovery"                   => :adjusted
  "family"                                  | "wise"                        => :adjusted
  "welch" or "satterthwaite" or "kenward"   | _                             => :estimated_error_df
  "unequal"                                 | "variance" or "variances"     => :estimated_error_df
  "geisser" or "feldt"                      | _                             => :sphericity
  _                                         | _                             => none
}

// `label_of` is the test whose tails a label gives. In "p = .036 (one-tailed p = .018)" there's
// none, and `second_p_of` is the test that the first p-value belongs to.
pub data Mention { cue: Cue, span: Span, label_of: Span? = none, second_p_of: Span? = none }

pub fn Mention.is_correction(self) -> Bool { @cue is :adjusted | :corrected_p | :sphericity }

pub fn mentions(sentence: [Token], results: [Found], passage: Str) -> List<Mention> {
  // A hyphen at a line's end may break one word or join two, so both readings are searched.
  var found = method_mentions(spelling.mended(sentence, passage))
  ends = Set.of(found.map(mention => mention.span.end))
  found.extend(method_mentions(sentence).filter(mention => not ends.has(mention.span.end)))
  found.sort_by(mention => mention.span.start)
  found + label_mentions(sentence, results)
}

fn method_mentions(sentence: [Token]) -> List<Mention> {
  var found = List<Mention>()
  for at, token in sentence {
    var cursor = Cursor { tokens: sentence, at }
    if cursor.sees_word(p_values.corrected_names) {
      found.push(Mention { cue: :corrected_p, span: token.span })
    } else if read_cue(edit cursor) is some(cue) {
      found.push(Mention { cue, span: correction_names.whole_name(Cursor { ..cursor, at }) })
    }
  }

  found
}

fn read_cue(edit cursor: Cursor) -> Cue? {
  word = Text(cursor.peek().spelling())
  cursor.at += 1
  if word is "adjust" | "adjusted" | "adjusting" and cursor.skip_word(["for"]) {
    return if sees_comparisons(cursor) { :adjusted } else { none }
  }

  _ = cursor.skip(:mark('-'))
  cue_of(word, cursor.peek().spelling())
}

const adjusted_for: List<Text> = [
  "comparisons", "contrasts", "hypotheses", "nonsphericity", "sphericity", "testing", "tests",
]

// These begin "three comparisons" and the like, and don't begin the name of a covariate.
const counting_words: List<Text> = [
  "all", "both", "eight", "eighteen", "eleven", "fifteen", "five", "four", "fourteen", "multiple",
  "nine", "nineteen", "non", "number", "pairwise", "planned", "post", "seven", "seventeen",
  "several", "six", "sixteen", "ten", "the", "these", "thirteen", "thirty", "three", "twelve",
  "twenty", "two", "violated", "violation", "violations",
]

// No more tokens than this come between "adjusted for" and "comparisons".
const max_count = 8

// Whether what follows "adjusted for" is comparisons or sphericity, and not just a covariate.
fn sees_comparisons(take cursor: Cursor) -> Bool {
  var is_first = true, is_counted = false
  for _ in 0..=max_count {
    if cursor.sees_word(adjusted_for) { return is_first or is_counted }
    if cursor.peek() is not :word(_) | :number(_) | :mark('-') { return false }
    if cursor.sees_word(lists.prepositions) { return false }
    if is_first {
      is_counted = cursor.peek() is :number(_) or cursor.sees_word(counting_words)
    }

    is_first = cursor.sees_word(["and"])
    cursor.at += 1
  }

  false
}

fn label_mentions(sentence: [Token], all_results: [Found]) -> List<Mention> {
  results = all_results.filter(found => not is_cohens_f(found, sentence))
  var found = List<Mention>()
  for at, token in sentence {
    var cursor = Cursor { tokens: sentence, at }
    label = labels.read(edit cursor) else continue
    cue: Cue = if label == :one_tailed { :one_tailed } else { :two_tailed }
    var mention = Mention { cue, span: token.span }
    mention.find_test(at, cursor, results)
    found.push(mention)
  }

  found
}

// "f = 0.42" and "f² = .15" are listed as results, but are effect sizes too.
fn is_cohens_f(found: Found, sentence: [Token]) -> Bool {
  var cursor = Cursor { tokens: sentence, at: position_of(found.span.start, sentence) }
  if cursor.is_capital() or not cursor.skip_word(["f"]) { return false }
  _ = cursor.skip(:number("2"))
  cursor.read_reported() is not none and cursor.at == position_of(found.span.end, sentence)
}

// Finds the test, if any, that this label is about. It runs from `start` to the cursor.
fn Mention.find_test(edit self, start: Size, end: Cursor, results: [Found]) {
  sentence = end.tokens
  before = Cursor { ..end, at: start }.peek(ahead: -1)
  next = results.partition_point(found => found.span.start < @span.start)
  if results.get(next - 1) is some(last) {
    if last.span.has(@span.start) {
      @label_of = test_span(last)
      return
    }

    between = sentence[position_of(last.span.end, sentence)..start]
    is_beside = p_values.are_own_figures(between)
    if leads_to_p(end, before is :open) {
      has_p = last.subject is :test(reported) and reported.p is not none
      if has_p and (is_beside or not p_values.has_prose(between)) { @second_p_of = last.span }
      return
    }

    if is_beside and not labels.goes_on(end, before is :mark(';')) {
      @label_of = test_span(last)
      return
    }

    // In a column of results, the label that ends a line isn't the next line's.
    if is_beside and sentence[end.at].gap == :line { return }
  }

  coming = results.get(next) else return
  coming_at = position_of(coming.span.start, sentence)
  if end.at <= coming_at and labels.introduces(before, sentence[end.at..coming_at]) {
    @label_of = test_span(coming)
  }
}

fn test_span(found: Found) -> Span? {
  if found.subject is :test(_) { found.span } else { none }
}

// Whether the label that ends at the cursor introduces a p-value. It does in "(one-tailed, p =
// .018)", but without the brackets a comma closes it, as in "p = .018, one-tailed, p = .036, …".
fn leads_to_p(take cursor: Cursor, opens_brackets: Bool) -> Bool {
  _ = cursor.skip_word(["test"])
  _ = cursor.skip(:mark(':')) or (opens_brackets and cursor.skip(:mark(',')))

  // The "pbonf" of "p = .018 (one-tailed, pbonf = .054)" is a multiple of the p-value before it.
  not cursor.sees_word(p_values.corrected_names) and p_values.skip_name_or_phrase(edit cursor)
}

// What's said anywhere in the passage, and so may be true of any of its tests.
pub type Methods { cues: Set<Cue> }

pub fn Methods.new() -> Methods { Methods { cues: Set<Cue>() } }

pub fn Methods.note(edit self, mentioned: [Mention]) {
  for mention in mentioned {
    is_about_one_test = mention.cue == :one_tailed
      and (mention.label_of is not none or mention.second_p_of is not none)
    if not is_about_one_test { _ = @cues.add(mention.cue) }
  }
}

// Applies what the passage says, and what's `nearby` in its own sentence, to the test at `span`.
pub fn Methods.apply(self, edit reported: Test, span: Span, nearby: [Mention]) {
  // The printed numbers stay as they were read.
  claim reported.statistic == old reported.statistic and reported.p == old reported.p
  claim reported.design == @with_estimates(old reported.design)

  // Only a correction in the test's own sentence can excuse it, and a "pbonf" only if it's its own.
  claim reported.may_be_adjusted == any mention in nearby {
    mention.cue is :adjusted | :sphericity
      or (mention.cue == :corrected_p and span.start <= mention.span.start < span.end)
  }

  // A test is held to one tail only by a label of its own. It keeps its two tails if its label says
  // so, or if one-tailed tests aren't mentioned.
  spec ones = nearby.filter(mention => mention.cue == :one_tailed)
  spec says_one = any label in ones { label.label_of == span }
  spec says_two = any label in nearby { label.cue == :two_tailed and label.label_of == span }
  claim if old reported.sidedness == :two { (reported.sidedness == :one) == says_one }
  claim if not says_one and (says_two or (ones.is_empty() and not @cues.has(:one_tailed))) {
    reported.sidedness == old reported.sidedness
  }

  claim if @cues.has(:one_tailed) and not says_two { reported.sidedness != :two }

  // A label may be meant for its neighbours too, but not for one that gives that p-value
  // separately.
  may_share_label = nearby.any(mention => mention.cue == :one_tailed)
    and not nearby.any(mention => mention.cue == :one_tailed and mention.second_p_of == span)
  is_two_tailed = nearby.any(mention => mention.cue == :two_tailed and mention.label_of == span)
  if nearby.any(mention => mention.cue == :one_tailed and mention.label_of == span) {
    reported.sidedness = :one
  } else if (@cues.has(:one_tailed) or may_share_label) and not is_two_tailed {
    reported.sidedness = :either
  }

  // After a sphericity correction, authors often print the uncorrected degrees of freedom.
  reported.may_be_adjusted = nearby.any(mention => mention.cue is :adjusted | :sphericity)
    or nearby.any(mention => mention.cue == :corrected_p and span.has(mention.span.start))
  reported.design = @with_estimates(reported.design)
}

// Estimated degrees of freedom may have been rounded to whole numbers.
fn Methods.with_estimates(self, design: Design) -> Design {
  // Welch's method and its kin estimate the error's, and a sphericity correction both of an F's.
  spec error_is_estimated = @cues.has(:estimated_error_df)
  spec both_are = @cues.has(:sphericity)
  claim match (design, result) {
    (:t(before), :t(after)) => is_read_as(before, after, error_is_estimated)
    (:f(effect, error), :f(new_effect, new_error)) => is_read_as(effect, new_effect, both_are)
      and is_read_as(error, new_error, both_are or error_is_estimated)
    (:chi_square(before), :chi_square(after)) => after == before
    else => false
  }

  match design {
    :f(effect, error) if @cues.has(:sphericity) => :f(rounded(effect), rounded(error))
    :f(effect, error) if @cues.has(:estimated_error_df) => :f(effect, rounded(error))
    :t(df) if @cues.has(:estimated_error_df) => :t(rounded(df))
    else => design
  }
}

spec fn is_read_as(before: Df, after: Df, is_estimated: Bool) -> Bool {
  after.number == before.number and after.is_rounded == (before.is_rounded or is_estimated)
}

fn rounded(df: Df) -> Df { Df { ..df, is_rounded: true } }
