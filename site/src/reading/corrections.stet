// Finds the corrections that a sentence names, such as Bonferroni's or Welch's.
import ./cursor { Cursor }
import ./lists
import ./spelling
import ./tokens { Span, Token }
import ./vocabulary/correction_words { Kind }

pub data Correction { kind: Kind, span: Span }

// Welch's method and its kin leave the p-value to follow from what's printed.
pub fn Correction.adjusts_p(self) -> Bool { @kind is :adjustment | :corrected_p | :sphericity }

pub fn find(sentence: [Token], passage: Str) -> List<Correction> {
  // A hyphen at a line's end may break one word or join two, so both readings are searched.
  var found = as_spelled(spelling.mended(sentence, passage))
  ends = Set.of(found.map(correction => correction.span.end))
  found.extend(as_spelled(sentence).filter(correction => not ends.has(correction.span.end)))
  found.sort_by(correction => correction.span.start)
  found
}

fn as_spelled(sentence: [Token]) -> List<Correction> {
  var found = List<Correction>()
  for at, token in sentence {
    :word(word) = token.kind else continue
    cursor = Cursor { tokens: sentence, at }
    kind = kind_at(word, cursor) else continue
    span = if kind == :corrected_p { token.span } else { whole_name(word, cursor) }
    found.push(Correction { kind, span })
  }

  found
}

// The kind of correction, if any, that the word at the cursor names.
fn kind_at(word: Str, cursor: Cursor) -> Kind? {
  if word is "adjust" | "adjusted" | "adjusting" and cursor.sees_word(["for"], ahead: 1) {
    return if sees_comparisons(Cursor { ..cursor, at: cursor.at + 2 }) { :adjustment } else { none }
  }

  correction_words.kind_of(word, cursor.peek(ahead: step_to_next(cursor)).spelling())
}

// The next word may come after a hyphen.
fn step_to_next(cursor: Cursor) -> Size {
  if cursor.peek(ahead: 1) is :mark('-') { 2 } else { 1 }
}

// No more tokens than this come between "adjusted for" and "comparisons".
const max_count = 8

// Whether what follows "adjusted for" is comparisons or sphericity, and not just a covariate.
fn sees_comparisons(take cursor: Cursor) -> Bool {
  var is_first = true, is_counted = false
  for _ in 0..=max_count {
    if cursor.sees_word(correction_words.adjusted_for) { return is_first or is_counted }
    if cursor.peek() is not :word(_) | :number(_) | :mark('-') { return false }
    if cursor.sees_word(lists.prepositions) { return false }
    if is_first {
      is_counted = cursor.peek() is :number(_) or cursor.sees_word(correction_words.counting_words)
    }

    is_first = cursor.sees_word(["and"])
    cursor.at += 1
  }

  false
}

// All of the name whose telling word is at the cursor, as "Geisser" is of "Greenhouse–Geisser".
fn whole_name(word: Str, take cursor: Cursor) -> Span {
  back = if cursor.peek(ahead: -1) is :mark('-') { 2 } else { 1 }
  has_first_half = cursor.sees_word(correction_words.first_halves, ahead: -back)
  start = if has_first_half { cursor.at - back } else { cursor.at }
  step = step_to_next(cursor)
  if correction_words.is_two_word_name(word, cursor.peek(ahead: step).spelling()) {
    cursor.at += step
  }

  cursor.at += 1
  cursor.span_from(start)
}
