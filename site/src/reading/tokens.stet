// Cuts a passage into words, numbers and signs, each of which remembers where it came from.
import unicode
import ../rules/printed { Relation }
import ./characters { lowered, plain }
import ./numbers

// A run of the passage's bytes.
pub data Span { start: Size, end: Size }

pub fn Span.text_in(self, passage: Str) -> Str { passage[@start..@end] }

pub fn Span.has(self, offset: Size) -> Bool { @start <= offset < @end }

// A word is in lower case. A number is only spelled plainly, and may yet prove unreadable.
pub type Kind = word(Text) | number(Text) | relation(Relation) | open | close | mark(Char)

pub fn Kind.spelling(self) -> Str {
  match self {
    :word(text) | :number(text) => text
    else => ""
  }
}

// A decimal comma counts too. The page won't read such a number, but has to list it as unchecked.
pub fn Kind.is_decimal(self) -> Bool {
  :number(text) = self else return false
  text.has('.') or (text.has(',') and numbers.parse(text) is none)
}

// The white space that comes before a token.
pub type Gap = touching | space | line | paragraph

// `is_capital` is about a word's first letter, and `has_inner_capital` about the rest.
pub data Token {
  kind: Kind,
  span: Span,
  gap: Gap,
  is_capital: Bool,
  has_inner_capital: Bool,
  is_square: Bool,
}

// Of the first token that begins at this offset or later.
pub fn position_of(offset: Size, sentence: [Token]) -> Size {
  sentence.partition_point(token => token.span.start < offset)
}

// The accent that makes x̄, the symbol for a mean.
const bar_above: Char = '\u{304}'

// `chars` has the plain spelling of each of the `printed` characters.
type Scanner { printed: List<Char>, chars: List<Char>, at: Size = 0 }

pub fn tokenize(passage: Str) -> List<Token> {
  printed = passage.char_list()
  var scanner = Scanner { chars: printed.map(plain), printed }
  var offsets = List<Size>()
  for (offset, _) in unicode.char_indices(passage) { offsets.push(offset) }
  offsets.push(passage.size)

  var tokens = List<Token>()
  loop {
    gap = scanner.read_gap()
    start = scanner.at
    if start == scanner.chars.size { return tokens }
    is_capital = unicode.is_upper(scanner.peek())
    kind = scanner.read_kind(scanner.sees_sign(tokens, gap))
    tokens.push(Token {
      kind,
      span: Span { start: offsets[start], end: offsets[scanner.at] },
      gap,
      is_capital,
      has_inner_capital: scanner.chars[start + 1..scanner.at].any(unicode.is_upper),
      is_square: scanner.chars[start] == '²',
    })
  }
}

fn Scanner.peek(self, ahead: Int = 0) -> Char { @chars.get(@at + ahead) else '\0' }

fn Scanner.skip(edit self, wanted: Char) -> Bool {
  if @peek() != wanted { return false }
  @at += 1
  true
}

fn Scanner.read_gap(edit self) -> Gap {
  var gap = Gap.touching
  while @peek() is ' ' | '\n' {
    if @peek() == '\n' {
      gap = if gap is :line | :paragraph { :paragraph } else { :line }
    } else if gap == :touching {
      gap = :space
    }

    @at += 1
  }

  gap
}

// Whether a number that came after the next character would have that as its sign.
fn Scanner.sees_sign(self, earlier: [Token], gap: Gap) -> Bool {
  if @peek() is not '-' | '+' { return false }
  last = earlier.last()?.kind else :mark('\0')
  if last is :relation(_) { return true }
  if @sees_joining_dash() { return false }
  if @peek(ahead: 1) != ' ' { return true }

  // A PDF may put a space after a sign, but so does punctuation, a bullet or the range "1 – 7".
  match last {
    :number(_) | :close => false
    :open | :mark(',') | :word("and" | "of" | "or" | "vs" | "was" | "were")
      if gap is :touching | :space => true
    else => @printed[@at] == '−'
  }
}

// Whether the dash is attached to what's before it, as in "1.50–4.50", "post-4.50" or "high--4.50".
fn Scanner.sees_joining_dash(self) -> Bool {
  before = @peek(ahead: -1)

  // In "−2.50–−0.50" the first dash joins, and the second is a sign.
  if before == '-' { return not @peek(ahead: -2).is_digit() }
  unicode.is_letter(before) or lowered(before).is_digit() or before is ')' | ']' | '%'
}

fn Scanner.read_kind(edit self, has_sign: Bool) -> Kind {
  if @read_number(has_sign) is some(number) { return :number(number) }
  if unicode.is_letter(@peek()) { return :word(@read_word()) }

  c = @peek()
  @at += 1
  match c {
    '(' | '[' => :open
    ')' | ']' => :close
    '²' => :number("2")
    '+' if @peek() == '/' and @peek(ahead: 1) == '-' => {
      @at += 2
      :mark('±')
    }
    '≤' => :relation(:at_most)
    '≥' => :relation(:at_least)
    '<' => :relation(if @skip('=') { :at_most } else { :below })
    '>' => :relation(if @skip('=') { :at_least } else { :above })
    '=' => :relation(:equal)
    else => :mark(c)
  }
}

fn Scanner.read_word(edit self) -> Text {
  var word = ""
  while unicode.is_letter(@peek()) or @peek() == '_' or @peek() == bar_above {
    word.push_char(unicode.lower_char(@peek()))
    @at += 1
  }

  if word == "d" and @peek() == '.' and @peek(ahead: 1) == 'f' {
    word = "df"
    @at += 2
  }

  if word is "df" | "vs" { _ = @skip('.') }
  word
}

fn Scanner.read_number(edit self, has_sign: Bool) -> Text? {
  start = @at
  var number = ""
  if has_sign {
    number.push_char(@peek())
    @at += 1
    _ = @skip(' ')
  }

  if not (@peek().is_digit() or @peek() == '.' and @peek(ahead: 1).is_digit()) {
    @at = start
    return none
  }

  while @peek().is_digit() or (@peek() is '.' | ',' and @peek(ahead: 1).is_digit()) {
    number.push_char(@peek())
    @at += 1
  }

  end = @at
  if @read_exponent() is some(exponent) { return "{number}e{exponent}" }
  @at = end
  number
}

// Reads the "e-5" or "× 10⁻⁵" that may follow a number.
fn Scanner.read_exponent(edit self) -> Text? {
  if not (@skip('e') or @skip('E') or @skip_times_ten()) { return none }

  var exponent = if @skip('-') { "-" } else { "" }
  _ = @skip('+')
  if not lowered(@peek()).is_digit() { return none }
  while lowered(@peek()).is_digit() {
    exponent.push_char(lowered(@peek()))
    @at += 1
  }

  exponent
}

fn Scanner.skip_times_ten(edit self) -> Bool {
  _ = @read_gap()
  if not (@skip('×') or @skip('x') or @skip('*')) { return false }
  _ = @read_gap()
  if not (@skip('1') and @skip('0')) { return false }

  // "× 1010" has lost its superscript, and perhaps a minus sign with it.
  @skip('^') or not @peek().is_digit()
}
