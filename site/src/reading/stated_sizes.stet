// Finds the sample sizes that a sentence states, and guesses at one for an average that has none of
// its own.
import ../rules/averages { SampleSize }
import ./cursor { Cursor }
import ./finding { StatedSize }
import ./lists
import ./numbers
import ./tokens { Span, Token }

pub const people_words: List<Text> = [
  "adults", "children", "men", "participants", "patients", "people", "raters", "respondents",
  "students", "subjects", "undergraduates", "volunteers", "women",
]

pub type Stated {
  // The sentence's sample sizes that could be suggested.
  pub readonly samples: List<StatedSize>,
  // Those, and the ones that are never suggested, as in "ns = 21 and 20".
  pub readonly all_sizes: List<Int>,
  // Where its brackets and semicolons cut it into clauses.
  cuts: List<Size>,
}

pub fn Stated.new(sentence: [Token]) -> Stated {
  var samples = List<StatedSize>(), named = List<Int>(), cuts = List<Size>()
  for at, token in sentence {
    var cursor = Cursor { tokens: sentence, at }

    // The brackets in "3.47 (n = 28)" belong with the number before them.
    opens_clause = token.kind is :open and cursor.peek(ahead: -1) is not :number(_)
    if opens_clause or token.kind is :close | :mark(';') { cuts.push(token.span.start) }
    named.extend(named_sizes(cursor))
    if read_size(edit cursor) is some(sample_size) {
      samples.push(StatedSize { sample_size, span: cursor.span_from(at) })
    }
  }

  Stated { samples, all_sizes: named + samples.map(sample => Int(sample.sample_size)), cuts }
}

// The numbers of "n1 = 21", "ns = 21 and 20" or "n = 19–21".
fn named_sizes(take cursor: Cursor) -> List<Int> {
  var sizes = List<Int>()
  :word(name) = cursor.peek() else return sizes
  if name is not "n" | "ns" and not name.starts_with("n_") { return sizes }
  cursor.at += 1
  if cursor.is_touching() { _ = cursor.read_digits() }
  if not cursor.skip(:relation(:equal)) { return sizes }
  while cursor.read_digits() is some(text) {
    if numbers.parse(text) is some(number) and number.exponent == 0 { sizes.push(number.digits) }
    is_list = sees_another(cursor) and lists.skip_joiner(edit cursor)
    if not is_list and not cursor.skip(:mark('-')) { break }
  }

  sizes
}

// Reads "n = 28" or "28 participants".
fn read_size(edit cursor: Cursor) -> SampleSize? {
  is_named = cursor.skip_word(["n"])
  if is_named and not cursor.skip(:relation(:equal)) { return none }
  number = try cursor.read_number()
  if number.exponent != 0 or not (is_named or cursor.skip_word(people_words)) { return none }
  SampleSize.of(number.digits)
}

// Whether a count such as "28 participants" ends just before the cursor.
pub fn ends_count(cursor: Cursor) -> Bool {
  cursor.sees_word(people_words, ahead: -1) and cursor.peek(ahead: -2) is :number(_)
}

// Whether the size that ends at the cursor is followed by another group's, as in "n = 21 and 20".
pub fn sees_another(take cursor: Cursor) -> Bool {
  if not lists.skip_joiner(edit cursor) or cursor.sees_decimal() { return false }
  cursor.read_digits() is not none
    and (cursor.peek() is not :word(_) | :mark('%' | '-') or cursor.sees_word(["respectively"]))
}

// Prefers a size in the average's own words, then the nearest in its clause, then the one before
// it, then the one after.
pub fn Stated.likeliest_for(self, average: Span) -> StatedSize? {
  next = @samples.partition_point(sample => sample.span.start < average.start)
  before = @samples.get(next - 1) else return @samples.get(next)
  after = @samples.get(next) else return before
  if after.span.start < average.end { return after }

  clause = @clause_of(average)
  is_after_nearer = after.span.start - average.end < average.start - before.span.end
  if @clause_of(after.span) == clause and (is_after_nearer or @clause_of(before.span) != clause) {
    after
  } else {
    before
  }
}

fn Stated.clause_of(self, span: Span) -> Int { @cuts.partition_point(cut => cut < span.start) }
