// Undoes what typesetting and pasting do to a name, so that it can be looked up.
import unicode
import ./characters
import ./tokens { Token }

const soft_hyphen: Char = '\u{ad}'

pub fn is_hyphen(c: Char) -> Bool { c == soft_hyphen or characters.plain(c) == '-' }

// A PDF may give an accent as a character of its own.
fn is_accent(c: Char) -> Bool { c is '\u{300}'..='\u{36f}' | '´' | 'ˇ' }

// The word without its accents or ligatures, and with any epsilon as "ε".
pub fn plain(word: Str) -> Text {
  if word.bytes.all(byte => byte < 0x80) { return Text(word) }
  var letters = ""
  for c in unicode.nfkd(word.replace("ˇ", "").replace("ɛ", "ε")).chars {
    if not is_accent(c) { letters.push_char(c) }
  }

  letters
}

// The sentence with each word spelled plainly, and the pieces of a broken one joined.
pub fn mended(sentence: [Token], passage: Str) -> List<Token> {
  var whole = List<Token>(), last_word: Size? = none
  for token in sentence {
    :word(word) = token.kind else {
      whole.push(token)
      continue
    }

    if last_word is some(at) and are_one_word(whole[at], token, passage) {
      whole.truncate(at + 1)
      whole[at].span.end = token.span.end
      if edit whole[at].kind is :word(start) { start.add(plain(word)) }
    } else {
      last_word = whole.size
      whole.push(Token { ..token, kind: :word(plain(word)) })
    }
  }

  whole
}

// Pasting may turn a line's end into a space. Initials, as in "G–G", are one word too.
fn are_one_word(first: Token, second: Token, passage: Str) -> Bool {
  between = passage[first.span.end..second.span.start]
  (accents, rest) = unicode.split_prefix_where(between, is_accent)
  if rest.is_empty() { return not accents.is_empty() }
  (hyphen, gap) = unicode.split_prefix_where(rest, is_hyphen)
  if hyphen.is_empty() or not gap.is_blank() { return false }
  are_initials = first.kind.spelling().size == 1 and second.kind.spelling().size == 1
  not gap.is_empty() or hyphen.chars.has(soft_hyphen) or are_initials
}
