// Picks the words to quote for the corrections that a passage names.
import unicode
import ./corrections { Correction }
import ./spelling
import ./vocabulary/correction_words

// Each name once, as it was first printed. Vague ones are left out if there's a better.
pub fn to_quote(named: [Correction], passage: Str) -> List<Text> {
  var methods = Map<Text, Text>(), vague = Map<Text, Text>()
  for correction in named {
    if not correction.adjusts_p() { continue }
    printed = on_one_line(correction.span.text_in(passage))
    key = spelling.plain(unicode.lower(printed))
    edit found = if correction_words.vague.has(key.cut(' ').0) { vague } else { methods }
    _ = found.get_or_insert(key, printed)
  }

  if methods.is_empty() { vague.values() } else { methods.values() }
}

// Closes up a word that a line's end has broken.
fn on_one_line(name: Str) -> Text {
  var line = ""
  for word in unicode.words(name) {
    is_rest = word.chars.first() is some(first) and unicode.is_lower(first)
    (start, hyphen) = unicode.split_suffix_where(line, spelling.is_hyphen)
    line = if line.is_empty() {
      Text(word)
    } else if is_rest and not hyphen.is_empty() {
      "{start}{word}"
    } else {
      "{line} {word}"
    }
  }

  line
}
