// Finds the sample sizes that a sentence states.
import ../rules/averages { SampleSize }
import ./cursor { Cursor }
import ./finding { StatedSize }
import ./lists
import ./numbers
import ./tokens { Token }

pub const people_words: List<Text> = [
  "adults", "children", "men", "participants", "patients", "people", "raters", "respondents",
  "students", "subjects", "undergraduates", "volunteers", "women",
]

pub type Stated {
  // The sentence's sample sizes that could be suggested.
  pub readonly sizes: List<StatedSize>,
  // Those, and the ones that are never suggested, as in "ns = 21 and 20".
  pub readonly all_sizes: List<Int>,
}

pub fn Stated.new(sentence: [Token]) -> Stated {
  var sizes = List<StatedSize>(), named = List<Int>()
  for at in 0..sentence.size {
    var cursor = Cursor { tokens: sentence, at }
    named.extend(named_sizes(cursor))
    if read_size(edit cursor) is some(sample_size) {
      sizes.push(StatedSize { sample_size, span: cursor.span_from(at) })
    }
  }

  Stated { sizes, all_sizes: named + sizes.map(stated => Int(stated.sample_size)) }
}

// The numbers of "n1 = 21", "ns = 21 and 20" or "n = 19–21".
fn named_sizes(take cursor: Cursor) -> List<Int> {
  var sizes = List<Int>()
  :word(name) = cursor.peek() else return sizes
  if name is not "n" | "ns" and not name.starts_with("n_") { return sizes }
  cursor.at += 1
  if cursor.is_touching() { _ = cursor.read_digits() }
  if not cursor.skip(:relation(:equal)) { return sizes }
  while cursor.read_digits() is some(text) {
    if numbers.parse(text) is some(number) and number.exponent == 0 { sizes.push(number.digits) }
    is_list = sees_another(cursor) and lists.skip_joiner(edit cursor)
    if not is_list and not cursor.skip(:mark('-')) { break }
  }

  sizes
}

// Reads "n = 28" or "28 participants".
fn read_size(edit cursor: Cursor) -> SampleSize? {
  is_named = cursor.skip_word(["n"])
  if is_named and not cursor.skip(:relation(:equal)) { return none }
  number = try cursor.read_number()
  if number.exponent != 0 or not (is_named or cursor.skip_word(people_words)) { return none }
  SampleSize.of(number.digits)
}

// Whether a count such as "28 participants" ends just before the cursor.
pub fn ends_count(cursor: Cursor) -> Bool {
  cursor.sees_word(people_words, ahead: -1) and cursor.peek(ahead: -2) is :number(_)
}

// Whether the size that ends at the cursor is followed by another group's, as in "n = 21 and 20".
pub fn sees_another(take cursor: Cursor) -> Bool {
  if not lists.skip_joiner(edit cursor) or cursor.sees_decimal() { return false }
  cursor.read_digits() is not none
    and (cursor.peek() is not :word(_) | :mark('%' | '-') or cursor.sees_word(["respectively"]))
}

// Whether the size that ends at the cursor stands by itself, unlike that of "3 participants left".
pub fn ends_figure(cursor: Cursor) -> Bool {
  cursor.peek() is not :word(_) | :open
    or cursor.sees_word(["and", "per", "versus", "vs"])
    or cursor.tokens[cursor.at].gap == :line
}
