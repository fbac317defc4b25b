// Finds the corrections that a sentence names, such as Bonferroni's or Welch's.
import ./cursor { Cursor }
import ./lists
import ./p_values
import ./spelling
import ./tokens { Span, Token }

pub type Kind =
  // It may have changed any p-value in its sentence.
  | adjustment
  // It's the name of one p-value, such as "pbonf", and says nothing of any other.
  | corrected_p
  // It estimates a t's degrees of freedom, or an F's second, as Welch's method does.
  | estimated_error_df
  // It's an adjustment that also estimates both of an F's degrees of freedom.
  | sphericity

table kind_of(word: Str, next: Str) -> Kind? {
  "bonferroni" or "holm" or "tukey" or "hsd" or "dunnett" or "howell" | _   => :adjustment
  "sidak" or "scheffe" or "fdr" or "fwe" or "hochberg" | _                  => :adjustment
  "corrected" or "correcting" or "correction" or "corrections" | _          => :adjustment
  "adjustment" or "adjustments" or "padj" or "p_adj" | _                    => :adjustment
  "familywise" or "multiplicity" or "keuls" | _                             => :adjustment
  "permutation" or "permutations" or "carlo" | _                            => :adjustment
  "bootstrap" or "bootstrapped" or "bootstrapping" | _                      => :adjustment
  "εgg" or "ε_gg" or "εhf" or "ε_hf"        | _                             => :adjustment
  "epsilongg" or "epsilon_gg" or "epsilonhf" or "epsilon_hf" | _            => :adjustment
  "gg" or "hf" or "sphericity"              | "adjusted"                    => :adjustment
  // With another word after them, these are something else, such as "adjusted means" or "ε²".
  "adjusted"                                | "p" or ""                     => :adjustment
  "ε" or "epsilon"                          | "" or "gg" or "hf"            => :adjustment
  "multiple"                                | "comparison" or "comparisons" => :adjustment
  "multiple"                                | "testing" or "tests"          => :adjustment
  "false"                                   | "discovery"                   => :adjustment
  "family"                                  | "wise"                        => :adjustment
  "welch" or "satterthwaite" or "kenward"   | _                             => :estimated_error_df
  "unequal"                                 | "variance" or "variances"     => :estimated_error_df
  "geisser" or "feldt"                      | _                             => :sphericity
  _                                         | _                             => none
}

pub data Correction { kind: Kind, span: Span }

// Welch's method and its kin leave the p-value to follow from what's printed.
pub fn Correction.adjusts_p(self) -> Bool { @kind is :adjustment | :corrected_p | :sphericity }

pub fn find(sentence: [Token], passage: Str) -> List<Correction> {
  // A hyphen at a line's end may break one word or join two, so both readings are searched.
  var found = as_spelled(spelling.mended(sentence, passage))
  ends = Set.of(found.map(correction => correction.span.end))
  found.extend(as_spelled(sentence).filter(correction => not ends.has(correction.span.end)))
  found.sort_by(correction => correction.span.start)
  found
}

fn as_spelled(sentence: [Token]) -> List<Correction> {
  var found = List<Correction>()
  for at, token in sentence {
    var cursor = Cursor { tokens: sentence, at }
    if cursor.sees_word(p_values.corrected_names) {
      found.push(Correction { kind: :corrected_p, span: token.span })
    } else if read_kind(edit cursor) is some(kind) {
      found.push(Correction { kind, span: whole_name(Cursor { ..cursor, at }) })
    }
  }

  found
}

fn read_kind(edit cursor: Cursor) -> Kind? {
  word = Text(cursor.peek().spelling())
  cursor.at += 1
  if word is "adjust" | "adjusted" | "adjusting" and cursor.skip_word(["for"]) {
    return if sees_comparisons(cursor) { :adjustment } else { none }
  }

  _ = cursor.skip(:mark('-'))
  kind_of(word, cursor.peek().spelling())
}

const adjusted_for: List<Text> = [
  "comparisons", "contrasts", "hypotheses", "nonsphericity", "sphericity", "testing", "tests",
]

// These begin "three comparisons" and the like, and don't begin the name of a covariate.
const counting_words: List<Text> = [
  "all", "both", "eight", "eighteen", "eleven", "fifteen", "five", "four", "fourteen", "multiple",
  "nine", "nineteen", "non", "number", "pairwise", "planned", "post", "seven", "seventeen",
  "several", "six", "sixteen", "ten", "the", "these", "thirteen", "thirty", "three", "twelve",
  "twenty", "two", "violated", "violation", "violations",
]

// No more tokens than this come between "adjusted for" and "comparisons".
const max_count = 8

// Whether what follows "adjusted for" is comparisons or sphericity, and not just a covariate.
fn sees_comparisons(take cursor: Cursor) -> Bool {
  var is_first = true, is_counted = false
  for _ in 0..=max_count {
    if cursor.sees_word(adjusted_for) { return is_first or is_counted }
    if cursor.peek() is not :word(_) | :number(_) | :mark('-') { return false }
    if cursor.sees_word(lists.prepositions) { return false }
    if is_first {
      is_counted = cursor.peek() is :number(_) or cursor.sees_word(counting_words)
    }

    is_first = cursor.sees_word(["and"])
    cursor.at += 1
  }

  false
}

const first_halves: List<Text> = ["benjamini", "games", "greenhouse", "huynh", "monte", "newman"]

// All of the name whose telling word is at the cursor, as "Geisser" is of "Greenhouse–Geisser".
fn whole_name(take cursor: Cursor) -> Span {
  back = if cursor.peek(ahead: -1) is :mark('-') { 2 } else { 1 }
  start = if cursor.sees_word(first_halves, ahead: -back) { cursor.at - back } else { cursor.at }
  goes_on = cursor.sees_word(["false", "family", "gg", "hf", "multiple", "sphericity"])
  cursor.at += 1
  if goes_on {
    _ = cursor.skip(:mark('-'))
    cursor.at += 1
  }

  cursor.span_from(start)
}
