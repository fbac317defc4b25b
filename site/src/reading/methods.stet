// What a passage says about its methods, where that changes which p-values could be right.
import ../rules/significance { Design, Df }
import ../rules/verdict { Sidedness, Test }
import ./cursor { Cursor }
import ./finding { Found }
import ./tokens { Span, Token }

type Cue = one_tailed | adjusted | estimated_error_df | sphericity

table cue_of(word: Str, next: Str) -> Cue? {
  "one" or "1"                            | "tailed" or "tail" or "sided"          => :one_tailed
  "bonferroni" or "holm" or "tukey" or "hsd" or "dunnett" or "howell" | _          => :adjusted
  "sidak" or "šidák" or "scheffe" or "scheffé" or "fdr" or "fwe" or "hochberg" | _ => :adjusted
  "corrected" or "correction" or "padj" or "p_adj" | _                             => :adjusted
  "permutation" or "bootstrap" or "bootstrapped" | _                               => :adjusted
  "adjusted"                              | "p"                                    => :adjusted
  "multiple"                              | "comparisons" or "testing"             => :adjusted
  "welch" or "satterthwaite" or "kenward" | _                                      => :estimated_error_df
  "unequal"                               | "variance" or "variances"              => :estimated_error_df
  "geisser" or "feldt"                    | _                                      => :sphericity
  _                                       | _                                      => none
}

pub data Mention { cue: Cue, span: Span }

pub fn mentions(sentence: [Token]) -> List<Mention> {
  var found = List<Mention>()
  for at, token in sentence {
    cursor = Cursor { tokens: sentence, at }
    next = cursor.peek(ahead: if cursor.peek(ahead: 1) is :mark('-') { 2 } else { 1 })
    if cue_of(token.kind.spelling(), next.spelling()) is some(cue) {
      found.push(Mention { cue, span: token.span })
    }
  }

  found
}

const joining_marks = ascii_set(" ,;([\r\n")

// Whether the mention comes straight after the result, as in "p = .018 (one-tailed)", or inside it.
fn Mention.labels(self, result: Span, passage: Str) -> Bool {
  if @span.start < result.end { return @span.start >= result.start }
  passage[result.end..@span.start].trim_start_chars(joining_marks).is_empty()
}

// What's said anywhere in the passage, and so may be true of any of its tests.
pub type Methods { cues: Set<Cue> }

pub fn Methods.new() -> Methods { Methods { cues: Set<Cue>() } }

pub fn Methods.note(edit self, mentioned: [Mention], results: [Found], passage: Str) {
  for mention in mentioned {
    is_about_one_test = mention.cue == :one_tailed
      and results.any(found => found.subject is :test(_) and mention.labels(found.span, passage))
    if not is_about_one_test { _ = @cues.add(mention.cue) }
  }
}

// Applies what the passage says, and what's `nearby` in its own sentence, to the test at `span`.
pub fn Methods.apply(self, edit reported: Test, span: Span, nearby: [Mention], passage: Str) {
  if nearby.any(mention => mention.cue == :one_tailed and mention.labels(span, passage)) {
    reported.sidedness = :one
  } else if @cues.has(:one_tailed) or nearby.any(mention => mention.cue == :one_tailed) {
    reported.sidedness = :either
  }

  // After a sphericity correction, authors often print the uncorrected degrees of freedom.
  reported.may_be_adjusted = nearby.any(mention => mention.cue is :adjusted | :sphericity)
  reported.design = @with_estimates(reported.design)
}

// Estimated degrees of freedom may have been rounded to whole numbers.
fn Methods.with_estimates(self, design: Design) -> Design {
  match design {
    :f(effect, error) if @cues.has(:sphericity) => :f(rounded(effect), rounded(error))
    :f(effect, error) if @cues.has(:estimated_error_df) => :f(effect, rounded(error))
    :t(df) if @cues.has(:estimated_error_df) => :t(rounded(df))
    else => design
  }
}

fn rounded(df: Df) -> Df { Df { ..df, is_rounded: true } }
