// Reads the words that say how many tails a test has, such as "one-tailed".
import ./cursor { Cursor }
import ./tokens { Kind, Token }

pub type Label = one_tailed | two_tailed

// "Left-sided" and "upper tail" are usually said of other things.
table label_of(word: Str, next: Str) -> Label? {
  "one" or "1" | "tailed" or "tail" or "sided" => :one_tailed
  "single" or "left" or "right" or "upper" or "lower" | "tailed" => :one_tailed
  "two" or "2" | "tailed" or "tail" or "sided" => :two_tailed
  _            | _                             => none
}

// A hyphen at the end of a PDF's line is often lost.
table label_in_one_word(word: Str) -> Label? {
  "onetailed" or "onesided" => :one_tailed
  "twotailed" or "twosided" => :two_tailed
  else                      => none
}

// Stays put if there isn't one.
pub fn read(edit cursor: Cursor) -> Label? {
  if label_in_one_word(cursor.peek().spelling()) is some(label) {
    cursor.at += 1
    return label
  }

  last = if cursor.peek(ahead: 1) is :mark('-' | '—') { 2 } else { 1 }
  label = try label_of(cursor.peek().spelling(), cursor.peek(ahead: last).spelling())
  cursor.at += last + 1
  label
}

// No more tokens than this come between a label and its noun, as in "one-tailed Welch’s t-test".
const max_name = 6

// Whether the label that ends at the cursor goes on to something else, as in "one-tailed tests were
// used", "one-tailed = .018" or "one-sided 95% CI", and so says nothing of the result before it.
pub fn goes_on(take cursor: Cursor, follows_semicolon: Bool) -> Bool {
  for ahead in 0..=max_name {
    if cursor.sees_word(["test", "value"], ahead: ahead) {
      cursor.at += ahead + 1
      break
    }

    if cursor.peek(ahead: ahead) is not :word(_) | :mark('-' | '\'' | '’') { break }
  }

  match cursor.peek() {
    :word(word) => word is not "and" | "but"
    :relation(_) => true
    :number(_) => cursor.sees_decimal() or cursor.peek(ahead: 1) is :mark('%')
    :mark(',' | ':') => cursor.peek(ahead: 1).is_decimal()
      or (follows_semicolon and cursor.sees_word(["f", "t", "χ"], ahead: 1))
    else => false
  }
}

// Whether a label stands directly before a statistic, given what's `before` the label and `between`
// the two. A comma ends the remark "the rest were one-tailed, t(28)", but not "(one-tailed, t(28)".
pub fn introduces(before: Kind, between: [Token]) -> Bool {
  if between.is_empty() { return true }
  var cursor = Cursor { tokens: between }
  is_bracketed = before is :open and (cursor.skip(:mark(';')) or cursor.skip(:close))
  _ = cursor.skip(:mark(',')) or cursor.skip(:mark(':')) or cursor.skip(:open)
  cursor.is_done() and (is_bracketed or before is not :word(_))
}
