// The words that say how many tails a test has, such as "one-tailed".
import ../cursor { Cursor }

pub type Tailed = one | two

// "Left-sided" and "upper tail" are usually said of other things.
table in_two_words(word: Str, next: Str) -> Tailed? {
  "one" or "1" | "tailed" or "tail" or "sided" => :one
  "single" or "left" or "right" or "upper" or "lower" | "tailed" => :one
  "two" or "2" | "tailed" or "tail" or "sided" => :two
  _            | _                             => none
}

// A hyphen at the end of a PDF's line is often lost.
pub table in_one_word(word: Str) -> Tailed? {
  "onetailed" or "onesided" => :one
  "twotailed" or "twosided" => :two
  else                      => none
}

// Reads a label's words, or stays put if there isn't one.
pub fn read(edit cursor: Cursor) -> Tailed? {
  if in_one_word(cursor.peek().spelling()) is some(tails) {
    cursor.at += 1
    return tails
  }

  last = if cursor.peek(ahead: 1) is :mark('-' | '—') { 2 } else { 1 }
  tails = try in_two_words(cursor.peek().spelling(), cursor.peek(ahead: last).spelling())
  cursor.at += last + 1
  tails
}
