// Groups tokens into sentences. No result is read across the end of one.
import ./cursor { Cursor }
import ./tokens { Token }

// A full stop after one of these never ends a sentence.
const abbreviations: List<Text> = [
  "al", "cf", "e", "eq", "exp", "fig", "figs", "g", "supp", "suppl", "tab",
]

// After one of these it does so only before a capital.
const short_forms: List<Text> = [
  "adj", "approx", "avg", "bonf", "ca", "ch", "corr", "eg", "eqs", "est", "etc", "excl", "exps",
  "expt", "hr", "hrs", "ie", "incl", "max", "min", "no", "nos", "pp", "ref", "refs", "resp", "sec",
  "sect", "sig", "viz", "vol", "wk", "wks", "yr", "yrs",
]

// No more tokens than this come after a sentence's full stop, as closing marks or a citation.
const max_trail = 8

pub fn split(tokens: [Token]) -> List<List<Token>> {
  var sentences = List<List<Token>>(), start: Size = 0, line_start: Size = 0
  for at in 1..tokens.size {
    next = Cursor { tokens, at }
    is_new_line = tokens[at].gap is :line | :paragraph
    is_heading = is_new_line
      and (line_start <= start or stop_of(tokens[start..line_start]) is not none)
      and heads(tokens[line_start..at], next)

    // A heading that has lost its capital still isn't part of the sentence above.
    if is_heading and start < line_start {
      sentences.push(tokens[start..line_start])
      start = line_start
    }

    if is_heading or is_over(tokens[start..at], next) {
      sentences.push(tokens[start..at])
      start = at
    }

    if is_new_line { line_start = at }
  }

  if start < tokens.size { sentences.push(tokens[start..]) }
  sentences
}

// What may begin a sentence. A `symbol` is a word such as "t" or "fMRI".
type Opening = capital | symbol | small_word | number | bracket | mark

fn opening_at(take cursor: Cursor) -> Opening? {
  is_quoted = cursor.peek() is :mark('"' | '\'' | '“' | '‘' | '„' | '«')
  if is_quoted { cursor.at += 1 }
  match cursor.peek() {
    :word(_) if cursor.is_capital() => :capital
    :word(word) if cursor.has_inner_capital() or (word.char_count() == 1 and word != "a") => :symbol
    :word(_) => if is_quoted { :mark } else { :small_word }
    :number(_) => :number
    :open => :bracket
    :relation(_) | :close | :mark(',' | ';' | ':' | '.' | '&' | '±') => none
    :mark(_) => :mark
  }
}

fn is_over(sentence: [Token], next: Cursor) -> Bool {
  if next.tokens[next.at].gap == :paragraph { return true }

  // The dot of "3.6 · 10⁻²" is a times sign.
  if next.is_touching() or next.sees_power_of_ten() { return false }
  stop = Cursor { tokens: sentence, at: stop_of(sentence) else return false }
  opening = opening_at(next) else return false

  // A quoted item or a question is often followed by its own figures, in brackets.
  is_question = stop.peek() is :mark('?' | '!')
  is_quoted = next.peek(ahead: -1) is :mark('"' | '\'' | '”' | '’')
  if is_question or is_quoted {
    if opening is :bracket | :small_word { return false }
    if is_question { return true }
  }

  if follows_abbreviation(stop) { return false }
  is_last = stop.at == sentence.size - 1
  match opening {
    :capital => true
    // Any word may be an abbreviation.
    :small_word => is_last and stop.peek(ahead: -1) is :number(_) | :close
    :number if is_last and may_be_point(stop) => false
    else => not follows_short_form(stop)
  }
}

fn follows_abbreviation(stop: Cursor) -> Bool {
  // A sentence may end with "the U.S.", but not with the "U.S." of "U.S. Americans".
  is_country = stop.sees_word(["u"], ahead: -3) and stop.sees_word(["k", "s"], ahead: -1)
  stop.sees_word(abbreviations, ahead: -1)
    or (is_country and not stop.sees_word(["the"], ahead: -4))
}

// "p." and "S.D." are short forms too, but the "A." of "Appendix A." isn't.
fn follows_short_form(stop: Cursor) -> Bool {
  :word(word) = stop.peek(ahead: -1) else return stop.peek(ahead: -1) is :mark('.') | :relation(_)
  is_initial = not stop.tokens[stop.at - 1].is_capital or stop.peek(ahead: -2) is :mark('.')
  short_forms.has(word) or (word.char_count() == 1 and is_initial)
}

// Whether the stop follows a whole number where a decimal one is due, as in "t(28) = 2. 20".
fn may_be_point(stop: Cursor) -> Bool {
  if stop.peek(ahead: -1) is not :number(_) or stop.peek(ahead: -1).is_decimal() { return false }
  match stop.peek(ahead: -2) {
    :relation(_) => not stop.sees_word(["n"], ahead: -3)
    :open | :mark(',' | '±') | :word("and" | "vs" | "was" | "were") => true
    else => false
  }
}

// Where the closing stop is, if nothing follows it but what may, as in "rose.)" or "rose.[12]".
fn stop_of(sentence: [Token]) -> Size? {
  for at in reverse max(0, sentence.size - 1 - max_trail)..sentence.size {
    token = sentence[at]
    if token.kind is :mark('.' | '?' | '!') { return at }
    if token.gap != :touching { return none }
    match token.kind {
      // The stop of "rose.12" has been taken for a decimal point.
      :number(text) if text.starts_with(".") => return if sentence.get(at - 1)?.kind
          is some(:word(_) | :close) {
        at
      } else {
        none
      }
      :number(_)
        | :open
        | :close
        | :mark('"' | '\'' | '”' | '’' | '-' | '¹' | '³' | '⁰'..='⁹') => {}
      else => return none
    }
  }

  none
}

// A longer line is taken to be part of a sentence that a PDF has wrapped.
const max_heading_words = 8

// A heading neither begins nor ends with one of these.
const leading_words: List<Text> = [
  "across", "after", "against", "although", "among", "and", "as", "at", "because", "before",
  "between", "but", "by", "during", "following", "for", "from", "if", "in", "of", "on", "or",
  "than", "that", "to", "under", "using", "versus", "vs", "we", "when", "whereas", "which", "while",
  "with", "within", "without",
]

// And it doesn't end with one of these.
const unfinished_words: List<Text> = [
  "a", "adjusted", "all", "an", "are", "averaged", "both", "confirmed", "corrected", "each",
  "follows", "found", "gave", "had", "indicated", "is", "its", "our", "revealed", "s", "showed",
  "the", "their", "these", "was", "were", "yielded",
]

// Whether the line is a heading for what begins on the next.
fn heads(line: [Token], next: Cursor) -> Bool {
  begins_afresh = match opening_at(next) {
    some(:capital | :mark) => true
    some(:symbol) => next.has_inner_capital() or next.peek(ahead: 1) is :open
    some(:number) => next.peek(ahead: 1) is :word(_) | :mark('%' | '-' | '.')
    else => false
  }

  if not begins_afresh { return false }
  if line.count(token => token.kind is :word(_)) > max_heading_words { return false }
  if line.count(token => token.kind is :open) > line.count(token => token.kind is :close) {
    return false
  }

  for at, token in line {
    is_size = Cursor { tokens: line, at }.sees_word(["n"], ahead: -1)
    if token.kind is :mark(',' | ';') or (token.kind is :relation(_) and not is_size) {
      return false
    }
  }

  var last = Cursor { tokens: line, at: line.size - 1 }
  if last.at > 0 and last.peek() is :mark(':') { last.at -= 1 }
  if last.peek() is :number(_) and last.peek(ahead: -1) is :word(_) { last.at -= 1 }
  is_finished = match last.peek() {
    // The "A" of "Appendix A" isn't an article.
    :word("a") => last.is_capital()
    :word(word) => not leading_words.has(word) and not unfinished_words.has(word)
    :number(_) | :close | :mark('"' | '”' | '’') => true
    else => false
  }

  is_finished and not Cursor { tokens: line }.sees_word(leading_words)
}
