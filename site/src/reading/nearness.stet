// Works out which of a sentence's stated sizes are near which of its averages. What to make of that
// is left to suggested_sizes.stet.
import ./cursor { Cursor }
import ./finding { Found, StatedSize }
import ./lists
import ./stated_sizes
import ./tokens { Span, Token, position_of }
import ./units
import ./vocabulary/summary_words

// A run of a sentence's tokens.
pub data Run { start: Size, end: Size }

fn run_of(span: Span, sentence: [Token]) -> Run {
  Run { start: position_of(span.start, sentence), end: position_of(span.end, sentence) }
}

pub type Layout {
  sentence: [Token],
  sizes: [StatedSize],
  // The innermost pair of brackets around each token.
  brackets: List<Run?>,
  // The offsets at which brackets and semicolons cut the sentence into clauses.
  cuts: List<Size>,
}

// Brackets that hold more tokens than this are taken to have lost a half.
const max_bracketed = 200

pub fn Layout.new(sentence: [Token], sizes: [StatedSize]) -> Layout {
  var brackets: List<Run?> = List.filled(sentence.size, none)
  var opened = List<Size>(), cuts = List<Size>()
  for at, token in sentence {
    match token.kind {
      :open => {
        opened.push(at)

        // The brackets in "3.47 (n = 28)" belong with the number before them.
        if sentence.get(at - 1)?.kind is not some(:number(_)) { cuts.push(token.span.start) }
      }
      :close => {
        cuts.push(token.span.start)
        start = opened.pop() else continue
        if at - start > max_bracketed { continue }
        for inside in start..at {
          if brackets[inside] is none { brackets[inside] = Run { start, end: at } }
        }
      }
      :mark(';') => cuts.push(token.span.start)
      else => {}
    }
  }

  Layout { sentence, sizes, brackets, cuts }
}

// The size that's nearest to an average, whoever's it is. That's one in the average's own words, or
// else the nearest in its clause, the one before it, or the one after.
pub fn Layout.nearest_to(self, average: Span) -> StatedSize? {
  next = @sizes.partition_point(stated => stated.span.start < average.start)
  before = @sizes.get(next - 1) else return @sizes.get(next)
  after = @sizes.get(next) else return before
  if after.span.start < average.end { return after }

  clause = @clause_of(average)
  is_after_nearer = after.span.start - average.end < average.start - before.span.end
  if @clause_of(after.span) == clause and (is_after_nearer or @clause_of(before.span) != clause) {
    after
  } else {
    before
  }
}

fn Layout.clause_of(self, span: Span) -> Int { @cuts.partition_point(cut => cut < span.start) }

// A size that's printed with the average whose `index` among the results this is. `is_in_words` is
// true of "the mean rating (n = 20) was", and `brackets` are those around the size.
pub data Placed { index: Size, stated: StatedSize, words: Run, is_in_words: Bool, brackets: Run? }

// An average, its `index` among the results, and where the figures that follow it end.
data Holder { index: Size, words: Run, figures_end: Size }

// The sizes that are printed with an average: in its words, among the figures that follow it, or in
// its brackets. None is given to two averages.
pub fn Layout.printed_with_averages(self, results: [Found]) -> List<Placed> {
  holders = holders_of(results, @sentence)
  var placed = List<Placed>(), last_led: Int? = none
  for stated in @sizes {
    size = run_of(stated.span, @sentence)
    brackets = @brackets[size.start]
    next = holders.partition_point(holder => holder.words.start < size.start)
    last = holders.get(next - 1)
    is_in_words = last is some(holder) and size.start < holder.words.end

    // The N of "χ²(1, N = 41)" is the test's.
    if not is_in_words and is_in_result(stated.span, results) { continue }

    follows = last is some(holder)
      and size.start < holder.figures_end
      and not begins_clause(size, @sentence)
    leads = holders.get(next) is some(holder) and comes_just_before(size, holder.words, @sentence)

    // In "n = 20, M = 3.4, n = 22, M = 2.9" the 22 does both, and goes the way that the 20 did.
    owner = if is_in_words or (follows and not (leads and last_led == next - 1)) {
      next - 1
    } else if leads {
      last_led = next
      if brackets is none { continue }
      next
    } else {
      sole_holder(size, brackets else continue, holders, @sentence) else continue
    }

    placed.push(Placed { index: holders[owner].index, stated, words: size, is_in_words, brackets })
  }

  placed
}

fn is_in_result(span: Span, results: [Found]) -> Bool {
  next = results.partition_point(found => found.span.start < span.start)
  next > 0 and results[next - 1].span.has(span.start)
}

// Whether the size begins something new, as in "; n = 22, M = 2.9" or "; n = 22 men had".
fn begins_clause(size: Run, sentence: [Token]) -> Bool {
  after = Cursor { tokens: sentence, at: size.end }
  is_before_average = after.peek() is :mark(',') and after.sees_word(["m", "mean"], ahead: 1)
  sentence[size.start - 1].kind is :mark(';')
    and (is_before_average or not stated_sizes.ends_figure(after))
}

fn comes_just_before(size: Run, average: Run, sentence: [Token]) -> Bool {
  var cursor = Cursor { tokens: sentence, at: size.end }
  _ = cursor.skip_separator()
  cursor.at == average.start
}

// The only average in the brackets, or failing that in the size's part of them, between semicolons.
fn sole_holder(size: Run, brackets: Run, holders: [Holder], sentence: [Token]) -> Int? {
  var part = size
  while part.start > brackets.start and sentence[part.start].kind is not :mark(';') {
    part.start -= 1
  }

  while part.end < brackets.end and sentence[part.end].kind is not :mark(';') { part.end += 1 }
  for run in [brackets, part] {
    first = holders.partition_point(holder => holder.words.start < run.start)
    if holders.partition_point(holder => holder.words.start < run.end) == first + 1 { return first }
  }

  none
}

fn holders_of(results: [Found], sentence: [Token]) -> List<Holder> {
  var holders = List<Holder>(), next_average = sentence.size
  for index, found in reverse results {
    // An average that can't be checked has a size of its own too.
    if found.subject is not :average(_) | :unreadable(:percentage | :too_many_digits) { continue }
    words = run_of(found.span, sentence)
    cursor = Cursor { tokens: sentence[..next_average], at: words.end }
    next_result = position_of(results.get(index + 1)?.span.start else found.sentence.end, sentence)
    holders.push(Holder { index, words, figures_end: end_of_figures(cursor, next_result) })
    next_average = words.start
  }

  holders.reversed()
}

// These may be part of the figures that follow an average, as in "SD = 1.10, 95% CI 3.0 to 4.0".
const figure_words: List<Text> =
  ["and", "cohen", "of", "out", "points", "respectively", "s", "to", "with"] + summary_words.figures

fn end_of_figures(take cursor: Cursor, limit: Size) -> Size {
  var has_group = false
  while cursor.at < limit {
    if lists.skip_aside(edit cursor) { continue }
    follows_separator = cursor.peek(ahead: -1) is :mark(',' | ';')
    match cursor.peek() {
      :open | :close => break
      :word(word) if word.char_count() <= 2 and cursor.peek(ahead: 1) is :relation(_) => {}
      :word(_) if stated_sizes.ends_count(Cursor { ..cursor, at: cursor.at + 1 }) => {}
      :word(word) if lists.prepositions.has(word) and not follows_separator and not has_group => {
        has_group = true
        if not skip_group(edit cursor) { break }
        continue
      }
      :word(word) if figure_words.has(word) or units.sees_unit(cursor) => {}
      :word(_) => break
      else => {}
    }

    cursor.at += 1
  }

  cursor.at
}

// These turn from one group to another, as in "3.48 for women compared with men (n = 20)".
const turning_words: List<Text> = [
  "against", "and", "but", "compared", "except", "excluding", "not", "or", "relative", "than",
  "unlike", "versus", "vs", "whereas", "while",
]

// Skips words such as "for men at Time 2", and returns whether more figures may follow them.
fn skip_group(edit cursor: Cursor) -> Bool {
  while cursor.peek() is :word(_) | :number(_) | :mark('-' | '/' | '\'' | '’') {
    if cursor.begins_row() or cursor.sees_decimal() or cursor.sees_word(turning_words) {
      return false
    }

    cursor.at += 1
  }

  true
}
