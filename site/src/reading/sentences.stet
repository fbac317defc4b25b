// Groups tokens into sentences. No result is read across the end of one.
import ./tokens { Token }

const abbreviations: List<Text> = [
  "al", "cf", "e", "eq", "exp", "fig", "figs", "g", "supp", "suppl", "tab",
]

// No more tokens than this come after a sentence's full stop, as closing marks or a citation.
const max_trail = 8

pub fn split(take tokens: List<Token>) -> List<List<Token>> {
  var sentences = List<List<Token>>(), sentence = List<Token>()
  for token in take tokens {
    if is_over(sentence, token) { sentences.push(replace(edit sentence, [])) }
    sentence.push(token)
  }

  if not sentence.is_empty() { sentences.push(sentence) }
  sentences
}

fn is_over(sentence: [Token], next: Token) -> Bool {
  last = sentence.last() else return false
  if next.gap == :paragraph { return true }
  if next.gap == :touching or not next.is_capital { return false }
  if last.kind is :mark('?' | '!') { return true }

  stop = full_stop_of(sentence) else return false
  not (sentence.get(stop - 1)?.kind is some(:word(word)) and abbreviations.has(word))
}

// Where the full stop is, if nothing follows it but what may, as in "rose.)" or "rose.[12]".
fn full_stop_of(sentence: [Token]) -> Int? {
  for at in reverse max(0, sentence.size - 1 - max_trail)..sentence.size {
    token = sentence[at]
    if token.kind is :mark('.') { return at }
    if token.gap != :touching { return none }
    match token.kind {
      // The stop of "rose.12" has been taken for a decimal point.
      :number(text) if text.starts_with(".") => return if sentence.get(at - 1)?.kind
          is some(:word(_) | :close) {
        at
      } else {
        none
      }
      :number(_)
        | :open
        | :close
        | :mark('"' | '\'' | '”' | '’' | '-' | '¹' | '³' | '⁰'..='⁹') => {}
      else => return none
    }
  }

  none
}
