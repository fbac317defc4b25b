// A place in a sentence's tokens, and the small pieces that every kind of result is made of.
import ../rules/printed { Printed, Relation, Reported }
import ./numbers
import ./tokens { Kind, Span, Token }

// A damaged number runs on for no more tokens than this. A pasted table could run on for pages.
const max_damage = 8

pub data Cursor { tokens: [Token], at: Size = 0 }

pub fn Cursor.is_done(self) -> Bool { @at >= @tokens.size }

pub fn Cursor.peek(self, ahead: Int = 0) -> Kind { @tokens.get(@at + ahead)?.kind else :mark('\0') }

// Whether the next token follows the last one with no space between.
pub fn Cursor.is_touching(self) -> Bool { @tokens.get(@at)?.gap is some(:touching) }

pub fn Cursor.is_capital(self) -> Bool { @tokens.get(@at)?.is_capital else false }

// Whether a capital begins a new line here, as it would in the next row of a table.
pub fn Cursor.begins_row(self) -> Bool { @is_capital() and @tokens[@at].gap == :line }

pub fn Cursor.has_inner_capital(self) -> Bool { @tokens.get(@at)?.has_inner_capital else false }

pub fn Cursor.sees_word(self, words: [Text], ahead: Int = 0) -> Bool {
  @peek(ahead: ahead) is :word(word) and words.has(word)
}

// "1,200" is a count if a word follows it, as in "the mean of 1,200 items".
pub fn Cursor.sees_decimal(self) -> Bool {
  :number(text) = @peek() else return false
  @peek().is_decimal() or (numbers.may_have_decimal_comma(text) and @peek(ahead: 1) is not :word(_))
}

pub fn Cursor.sees_signed(self, ahead: Int = 0) -> Bool {
  @peek(ahead: ahead) is :number(text) and text[0] is '-' | '+'
}

// Whether the last token is one that joins the items of a list.
pub fn Cursor.follows_joiner(self) -> Bool {
  @peek(ahead: -1) is :mark(',') or @sees_word(["and", "vs", "versus"], ahead: -1)
}

pub fn Cursor.span_from(self, start: Size) -> Span {
  Span { start: @tokens[start].span.start, end: @tokens[@at - 1].span.end }
}

pub fn Cursor.skip(edit self, kind: Kind) -> Bool {
  if @peek() != kind { return false }
  @at += 1
  true
}

pub fn Cursor.skip_word(edit self, words: [Text]) -> Bool {
  if not @sees_word(words) { return false }
  @at += 1
  true
}

pub fn Cursor.skip_separator(edit self) -> Bool { @skip(:mark(',')) or @skip(:mark(';')) }

// Skips the second half of "p-value" or "chi square".
pub fn Cursor.skip_suffix(edit self, words: [Text]) -> Bool {
  if @peek() is :mark('-') and @sees_word(words, ahead: 1) { @at += 1 }
  @skip_word(words)
}

pub fn Cursor.read_digits(edit self) -> Text? {
  :number(text) = @peek() else return none
  @at += 1
  text
}

// Reads a number, unless what follows it suggests that it's been cut short, as in "2.1O" or "2.
// 20". A number that's refused is still passed over.
pub fn Cursor.read_number(edit self) -> Printed? {
  text = try @read_digits()
  if not @sees_more_of_number() { return numbers.parse(text) }

  end = @at + max_damage
  while @at < end and @sees_more_of_number() { @at += 1 }
  none
}

fn Cursor.sees_more_of_number(self) -> Bool {
  is_before_number = @peek(ahead: 1) is :number(_)
  is_whole = @peek(ahead: -1) is :number(text) and not text.has('.')
  match @peek() {
    // A number on the next line may be a manuscript's line number.
    :number(_) => is_whole or @sees_signed() or @tokens[@at].gap != :line
    :word("e") if @peek(ahead: 1) is :mark('-') or @sees_signed(ahead: 1) => true
    :word(word) => @is_touching() or (word == "x" and is_before_number)
    :mark('-' | '^' | '/' | '×' | '*') =>
      is_before_number or @peek(ahead: 1) is :mark('-' | '¹' | '³' | '⁴'..='⁹')
    :mark('.') if is_whole and is_before_number => true
    :mark(',' | ';' | '±') => false
    // Any other mark may stand for a point, as in "2:70", or for a times sign.
    :mark(_) => (is_whole and @sees_touching_digits(ahead: 1)) or @sees_power_of_ten(ahead: 1)
    else => false
  }
}

fn Cursor.sees_touching_digits(self, ahead: Int = 0) -> Bool {
  @peek(ahead: ahead) is :number(_) and @tokens[@at + ahead].gap == :touching
}

// The "10-" of "10-year-olds" isn't one.
pub fn Cursor.sees_power_of_ten(self, ahead: Int = 0) -> Bool {
  @peek(ahead: ahead) is :number("10")
    and (@peek(ahead: ahead + 1) is :mark('-' | '^') or @sees_signed(ahead: ahead + 1))
    and @peek(ahead: ahead + 2) is not :word(_)
}

// Reads a number that needn't be whole, and so can't be trusted to use its comma for thousands.
pub fn Cursor.read_measure(edit self) -> Printed? {
  number = try @read_number()
  if numbers.may_have_decimal_comma(number.text) { none } else { number }
}

pub fn Cursor.read_relation(edit self) -> Relation? {
  :relation(relation) = @peek() else return none
  @at += 1

  // People write "p = < .001" for "p < .001".
  if relation == :equal and @peek() is :relation(second) {
    @at += 1
    return second
  }

  relation
}

// Reads "= 2.20" or "< .05", and passes over whichever half is there.
pub fn Cursor.read_reported(edit self) -> Reported? {
  relation = @read_relation()
  number = @read_measure()
  Reported { relation: try relation, number: try number }
}
