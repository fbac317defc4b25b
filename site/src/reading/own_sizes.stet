// Finds the sample size that's printed with an average. Another group's could flag a sound one, so
// where there's doubt this finds none.
import ./cursor { Cursor }
import ./finding { Found, StatedSize }
import ./lists
import ./stated_sizes
import ./tokens { Span, Token, position_of }
import ./units
import ./vocabulary/summary_words

// A run of a sentence's tokens.
data Run { start: Size, end: Size }

fn run_of(span: Span, sentence: [Token]) -> Run {
  Run { start: position_of(span.start, sentence), end: position_of(span.end, sentence) }
}

// An average, its `index` among the results, and where the figures that follow it end.
data Holder { index: Size, words: Run, figures_end: Size }

// A size that goes with an average. A firm one, such as "n = 21", outranks a count such as "12
// women". One that isn't clear, as in "n = 21 and 20", can still be another's rival.
data Candidate { sample: StatedSize, is_firm: Bool, is_clear: Bool }

// Gives each average among a sentence's results its own size, if it has one among those `stated`.
pub fn fill_in(edit results: List<Found>, sentence: [Token], stated: [StatedSize]) {
  if stated.is_empty() { return }
  holders = holders_of(results, sentence)
  brackets = brackets_of(sentence)
  var candidates = Map<Size, List<Candidate>>(), last_led: Int? = none
  for sample in stated {
    size = run_of(sample.span, sentence)
    next = holders.partition_point(holder => holder.words.start < size.start)
    last = holders.get(next - 1)
    is_in_words = last is some(holder) and size.start < holder.words.end

    // The N of "χ²(1, N = 41)" is the test's.
    if not is_in_words and is_in_result(sample.span, results) { continue }

    follows =
      last is some(holder) and size.start < holder.figures_end and not begins_clause(size, sentence)
    leads = holders.get(next) is some(holder) and comes_just_before(size, holder.words, sentence)

    // In "n = 20, M = 3.4, n = 22, M = 2.9" the 22 does both, and goes the way that the 20 did.
    owner = if is_in_words or (follows and not (leads and last_led == next - 1)) {
      next - 1
    } else if leads {
      last_led = next
      if brackets[size.start] is none { continue }
      next
    } else {
      sole_holder(size, brackets[size.start] else continue, holders, sentence) else continue
    }

    candidates.get_or_insert(holders[owner].index, [])
      .push(candidate_for(sample, sentence, is_in_words, brackets[size.start]))
  }

  for index, found in candidates {
    if edit results[index].subject is :average(average) { average.sample = undisputed(found) }
  }
}

fn is_in_result(span: Span, results: [Found]) -> Bool {
  next = results.partition_point(found => found.span.start < span.start)
  next > 0 and results[next - 1].span.has(span.start)
}

fn candidate_for(
  sample: StatedSize,
  sentence: [Token],
  is_in_words: Bool,
  brackets: Run?,
) -> Candidate {
  size = run_of(sample.span, sentence)
  (from, to) =
    (Cursor { tokens: sentence, at: size.start }, Cursor { tokens: sentence, at: size.end })
  if from.sees_word(["n"]) {
    return Candidate {
      sample,
      is_firm: not to.sees_word(stated_sizes.people_words),
      is_clear: not stated_sizes.sees_another(to),
    }
  }

  // These aren't its size: "after excluding 3 participants", "3 participants left", "COVID-19
  // patients", and the second of "21 participants (12 women".
  begins_well = from.peek(ahead: -1) is :open | :mark(',' | ';' | ':')
    or from.sees_word(["all", "among", "for", "from", "in", "of", "on", "the"], ahead: -1)
  is_subgroup = brackets is some(run) and stated_sizes.ends_count(Cursor { ..from, at: run.start })
  is_clear = begins_well and not is_subgroup and (is_in_words or ends_figure(to))
  Candidate { sample, is_firm: is_in_words and is_clear, is_clear }
}

fn undisputed(candidates: [Candidate]) -> StatedSize? {
  has_firm = candidates.any(candidate => candidate.is_firm)
  rivals = candidates.filter(candidate => candidate.is_firm == has_firm)
  clear = try rivals.first_where(candidate => candidate.is_clear)
  if rivals.all(rival => rival.sample.sample_size == clear.sample.sample_size) {
    clear.sample
  } else {
    none
  }
}

fn ends_figure(cursor: Cursor) -> Bool {
  cursor.peek() is not :word(_) | :open
    or cursor.sees_word(["and", "per", "versus", "vs"])
    or cursor.tokens[cursor.at].gap == :line
}

// Whether the size begins something new, as in "; n = 22, M = 2.9" or "; n = 22 men had".
fn begins_clause(size: Run, sentence: [Token]) -> Bool {
  after = Cursor { tokens: sentence, at: size.end }
  is_before_average = after.peek() is :mark(',') and after.sees_word(["m", "mean"], ahead: 1)
  sentence[size.start - 1].kind is :mark(';') and (is_before_average or not ends_figure(after))
}

fn comes_just_before(size: Run, average: Run, sentence: [Token]) -> Bool {
  var cursor = Cursor { tokens: sentence, at: size.end }
  _ = cursor.skip_separator()
  cursor.at == average.start
}

// The only average in the brackets, or failing that in the size's part of them, between semicolons.
fn sole_holder(size: Run, brackets: Run, holders: [Holder], sentence: [Token]) -> Int? {
  var part = size
  while part.start > brackets.start and sentence[part.start].kind is not :mark(';') {
    part.start -= 1
  }

  while part.end < brackets.end and sentence[part.end].kind is not :mark(';') { part.end += 1 }
  for run in [brackets, part] {
    first = holders.partition_point(holder => holder.words.start < run.start)
    if holders.partition_point(holder => holder.words.start < run.end) == first + 1 { return first }
  }

  none
}

// Brackets that hold more tokens than this are taken to have lost a half.
const max_bracketed = 200

// The innermost pair of brackets around each token.
fn brackets_of(sentence: [Token]) -> List<Run?> {
  var around: List<Run?> = List.filled(sentence.size, none), opened = List<Size>()
  for end, token in sentence {
    if token.kind is :open { opened.push(end) }
    if token.kind is not :close { continue }
    start = opened.pop() else continue
    if end - start > max_bracketed { continue }
    for at in start..end {
      if around[at] is none { around[at] = Run { start, end } }
    }
  }

  around
}

fn holders_of(results: [Found], sentence: [Token]) -> List<Holder> {
  var holders = List<Holder>(), next_average = sentence.size
  for index, found in reverse results {
    // An average that can't be checked has a size of its own too.
    if found.subject is not :average(_) | :unreadable(:percentage | :too_many_digits) { continue }
    words = run_of(found.span, sentence)
    cursor = Cursor { tokens: sentence[..next_average], at: words.end }
    next_result = position_of(results.get(index + 1)?.span.start else found.sentence.end, sentence)
    holders.push(Holder { index, words, figures_end: end_of_figures(cursor, next_result) })
    next_average = words.start
  }

  holders.reversed()
}

// These may be part of the figures that follow an average, as in "SD = 1.10, 95% CI 3.0 to 4.0".
const figure_words: List<Text> =
  ["and", "cohen", "of", "out", "points", "respectively", "s", "to", "with"] + summary_words.figures

fn end_of_figures(take cursor: Cursor, limit: Size) -> Size {
  var has_group = false
  while cursor.at < limit {
    if lists.skip_aside(edit cursor) { continue }
    follows_separator = cursor.peek(ahead: -1) is :mark(',' | ';')
    match cursor.peek() {
      :open | :close => break
      :word(word) if word.char_count() <= 2 and cursor.peek(ahead: 1) is :relation(_) => {}
      :word(_) if stated_sizes.ends_count(Cursor { ..cursor, at: cursor.at + 1 }) => {}
      :word(word) if lists.prepositions.has(word) and not follows_separator and not has_group => {
        has_group = true
        if not skip_group(edit cursor) { break }
        continue
      }
      :word(word) if figure_words.has(word) or units.sees_unit(cursor) => {}
      :word(_) => break
      else => {}
    }

    cursor.at += 1
  }

  cursor.at
}

// These turn from one group to another, as in "3.48 for women compared with men (n = 20)".
const turning_words: List<Text> = [
  "against", "and", "but", "compared", "except", "excluding", "not", "or", "relative", "than",
  "unlike", "versus", "vs", "whereas", "while",
]

// Skips words such as "for men at Time 2", and returns whether more figures may follow them.
fn skip_group(edit cursor: Cursor) -> Bool {
  while cursor.peek() is :word(_) | :number(_) | :mark('-' | '/' | '\'' | '’') {
    if cursor.begins_row() or cursor.sees_decimal() or cursor.sees_word(turning_words) {
      return false
    }

    cursor.at += 1
  }

  true
}
