// Groups tokens into sentences. No result is read across the end of one.
import ./tokens { Token }

const abbreviations: List<Text> = ["al", "cf", "e", "exp", "fig", "g"]

pub fn split(take tokens: List<Token>) -> List<List<Token>> {
  var sentences = List<List<Token>>(), sentence = List<Token>()
  for token in take tokens {
    if is_over(sentence, token) { sentences.push(replace(edit sentence, [])) }
    sentence.push(token)
  }

  if not sentence.is_empty() { sentences.push(sentence) }
  sentences
}

fn is_over(sentence: [Token], next: Token) -> Bool {
  last = sentence.last() else return false
  if next.gap == :paragraph { return true }
  if next.gap == :touching or not next.is_capital { return false }
  if sentence.get(sentence.size - 2)?.kind is some(:word(word)) and abbreviations.has(word) {
    return false
  }

  last.kind is :mark('.' | '?' | '!')
}
