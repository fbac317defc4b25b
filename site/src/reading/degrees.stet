// Reads degrees of freedom, which may be printed as in "F(2, 57)", "F2,57" or "df = 2, 57".
import ../rules/significance { Design, Df, usable_df }
import ./cursor { Cursor }
import ./numbers

pub type Family = t | f | chi_square

// Reads the numbers in "(2, 57)", "(df = 28)" or "(1, N = 90)", apart from the sample size. The
// list is empty if the brackets hold anything else as well.
pub fn read_bracketed(edit cursor: Cursor) -> List<Text>? {
  if cursor.peek() is not :open { return none }
  if skip_unclosed(edit cursor) { return some([]) }

  rest = cursor.tokens[cursor.at + 1..min(cursor.at + 16, cursor.tokens.size)]
  size = try rest.find_where(token => token.kind is :close)
  is_before_relation = cursor.peek(ahead: size + 2) is :relation(_)
  if cursor.peek(ahead: 1) is not :number(_) and not is_before_relation { return none }

  var inside = Cursor { tokens: rest[..size] }
  if inside.skip_word(["df"]) { _ = inside.read_relation() }
  texts = read_list(edit inside)
  if inside.skip_separator() and inside.skip_word(["n"]) { _ = inside.read_reported() }
  is_clear = inside.is_done()

  cursor.at += size + 2
  if is_clear { texts } else { [] }
}

// Skips the "(28" of "t(28 = 2.20", which has lost its closing bracket.
fn skip_unclosed(edit cursor: Cursor) -> Bool {
  var after = Cursor { ..cursor, at: cursor.at + 1 }
  if read_list(edit after).is_empty() or after.peek() is not :relation(_) { return false }
  if after.peek(ahead: 1) is not :number(_) { return false }
  cursor.at = after.at
  true
}

// Reads the ", df = 28" that may follow a statistic.
pub fn read_trailing(edit cursor: Cursor) -> List<Text>? {
  start = cursor.at
  is_bracketed = cursor.skip(:open)
  _ = cursor.skip_separator()
  if not (cursor.skip_word(["df"]) and cursor.skip(:relation(:equal))) {
    cursor.at = start
    return none
  }

  texts = read_list(edit cursor)
  if is_bracketed { _ = cursor.skip(:close) }
  texts
}

fn read_list(edit cursor: Cursor) -> List<Text> {
  var texts = List<Text>()
  while cursor.read_digits() is some(text) {
    texts.push(text)

    // The list doesn't run on into "95% CI".
    has_more = cursor.peek(ahead: 1) is :number(_) and cursor.peek(ahead: 2) is not :mark('%')
    if not has_more or not cursor.skip_separator() { break }
  }

  texts
}

pub fn design(family: Family, texts: [Text]) -> Design? {
  match (family, texts) {
    (:t, [df]) => :t(try single_df(df))
    (:chi_square, [df]) => :chi_square(try single_df(df))
    // The second number in "χ2(1, 90)" is the sample size, but some authors put that first.
    (:chi_square, [first, second]) => {
      (df, sample_size) = (try single_df(first), try numbers.parse(second))
      if df.number.value() < sample_size.value() { :chi_square(df) } else { none }
    }
    (:f, [effect, error]) => :f(try single_df(effect), try parse_df(error))
    (:f, [both]) => {
      (effect, error) = both.cut(',')
      :f(try parse_df(effect), try single_df(try error))
    }
    else => none
  }
}

// In "t(1,234)" the comma may mark thousands, or separate two numbers.
fn single_df(text: Str) -> Df? {
  if text.has(',') { none } else { parse_df(text) }
}

fn parse_df(text: Str) -> Df? {
  // They're taken as printed, and as exact only if their last digit is in the units' place.
  claim if result is some(df) {
    numbers.parse(text) == df.number
      and df.is_rounded == (df.number.exponent != 0)
      and 1.0 <= df.number.value() <= 1e7
  }

  number = try numbers.parse(text)
  if not usable_df.has(number.value()) { return none }
  Df { number, is_rounded: number.exponent != 0 }
}
