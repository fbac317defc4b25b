// Picks the words to quote for the corrections that a passage names.
import unicode
import ./cursor { Cursor }
import ./tokens { Span }

const first_halves: List<Text> = ["benjamini", "games", "greenhouse", "huynh", "monte", "newman"]

// These say that there was a correction, but not which.
const vague_words: List<Text> = [
  "adjusted", "adjustment", "adjustments", "corrected", "correcting", "correction", "corrections",
  "epsilon", "multiple", "multiplicity", "p_adj", "p_corr", "padj", "pcorr", "ε",
]

// All of the name whose telling word is at the cursor, as "Geisser" is of "Greenhouse–Geisser".
pub fn whole_name(take cursor: Cursor) -> Span {
  back = if cursor.peek(ahead: -1) is :mark('-') { 2 } else { 1 }
  start = if cursor.sees_word(first_halves, ahead: -back) { cursor.at - back } else { cursor.at }
  goes_on = cursor.sees_word(["false", "family", "multiple"])
  cursor.at += 1
  if goes_on {
    _ = cursor.skip(:mark('-'))
    cursor.at += 1
  }

  cursor.span_from(start)
}

// Each name once, as it was first printed. Vague ones are left out if there's a better.
pub fn to_quote(names: [Span], passage: Str) -> List<Text> {
  var methods = Map<Text, Text>(), vague = Map<Text, Text>()
  for name in names {
    words = unicode.words(name.text_in(passage))
    printed = words.join(" ")
    edit found = if vague_words.has(unicode.lower(words[0])) { vague } else { methods }
    _ = found.get_or_insert(unicode.lower(printed), printed)
  }

  if methods.is_empty() { vague.values() } else { methods.values() }
}
