// Finds a sentence's labels for tails, such as "one-tailed", and the test that each belongs to.
import ./cursor { Cursor }
import ./finding { Found }
import ./p_values
import ./tokens { Kind, Span, Token, position_of }
import ./vocabulary/correction_words
import ./vocabulary/effect_words
import ./vocabulary/tail_words { Tailed }

// What a label gives the tails of.
pub type Owner =
  | test(Span)
  // A p-value that this test gives as well as its own, as in "p = .036 (one-tailed p = .018)".
  | second_p(Span)
  // Nothing that the page checks, as in "Some tests were one-tailed".
  | nobody

pub data Label { tails: Tailed, owner: Owner }

pub fn find(sentence: [Token], all_results: [Found]) -> List<Label> {
  results = all_results.filter(found => not is_cohens_f(found, sentence))
  var labels = List<Label>()
  for at in 0..sentence.size {
    var cursor = Cursor { tokens: sentence, at }
    tails = tail_words.read(edit cursor) else continue
    labels.push(Label { tails, owner: owner_of(at, cursor, results) })
  }

  labels
}

// "f = 0.42" and "f² = .15" are listed as results, but are effect sizes too.
fn is_cohens_f(found: Found, sentence: [Token]) -> Bool {
  var cursor = Cursor { tokens: sentence, at: position_of(found.span.start, sentence) }
  if cursor.is_capital() or not cursor.skip_word(["f"]) { return false }
  _ = cursor.skip(:number("2"))
  cursor.read_reported() is not none and cursor.at == position_of(found.span.end, sentence)
}

// The label runs from `start` to the cursor. It goes with the result that it's in or that it
// follows, or failing that with the one that it stands before.
fn owner_of(start: Size, end: Cursor, results: [Found]) -> Owner {
  sentence = end.tokens
  offset = sentence[start].span.start
  before = Cursor { ..end, at: start }.peek(ahead: -1)
  next = results.partition_point(found => found.span.start < offset)
  if results.get(next - 1) is some(last) {
    if last.span.has(offset) { return as_owner(last) }

    between = sentence[position_of(last.span.end, sentence)..start]
    if leads_to_p(end, before is :open) { return second_p_owner(last, between) }
    if are_own_figures(between) {
      if not goes_on(end, before is :mark(';')) { return as_owner(last) }

      // In a column of results, the label that ends a line isn't the next line's.
      if sentence[end.at].gap == :line { return :nobody }
    }
  }

  coming = results.get(next) else return :nobody
  coming_at = position_of(coming.span.start, sentence)
  if end.at <= coming_at and introduces(before, sentence[end.at..coming_at]) {
    as_owner(coming)
  } else {
    :nobody
  }
}

fn as_owner(found: Found) -> Owner {
  if found.subject is :test(_) { :test(found.span) } else { :nobody }
}

// Whether the label that ends at the cursor introduces a p-value. It does in "(one-tailed, p =
// .018)", but without the brackets a comma closes it, as in "p = .018, one-tailed, p = .036, …".
fn leads_to_p(take cursor: Cursor, opens_brackets: Bool) -> Bool {
  _ = cursor.skip_word(["test"])
  _ = cursor.skip(:mark(':')) or (opens_brackets and cursor.skip(:mark(',')))

  // The "pbonf" of "p = .018 (one-tailed, pbonf = .054)" is a multiple of the p-value before it.
  not cursor.sees_word(correction_words.corrected_ps) and p_values.skip_name_or_phrase(edit cursor)
}

// A label on a second p-value holds the test to nothing, so more may come `between` than the test's
// own figures: a number with no name, another label, or an "and".
fn second_p_owner(last: Found, between: [Token]) -> Owner {
  has_p = last.subject is :test(reported) and reported.p is not none
  if has_p and (are_own_figures(between) or not has_prose(between)) {
    :second_p(last.span)
  } else {
    :nobody
  }
}

// Whether there's a word that couldn't stand between a statistic and its p-value.
fn has_prose(tokens: [Token]) -> Bool {
  var cursor = Cursor { tokens }
  while not cursor.is_done() {
    if tail_words.read(edit cursor) is not none { continue }
    if cursor.peek() is :word(word) and not effect_words.before_p.has(word) { return true }
    cursor.at += 1
  }

  false
}

// Whether these tokens, which follow a test, are only its effect sizes, intervals and brackets.
// Each number needs a name, since the .018 of "p = .036 (.018, one-tailed)" is another p-value.
fn are_own_figures(tokens: [Token]) -> Bool {
  var numbers_due = 0, is_complete = true
  for at, token in tokens {
    match token.kind {
      :word("and" | "with") => is_complete = false
      :word(word) => {
        name = word.cut('_').0
        if not effect_words.after_p.has(name) { return false }
        numbers_due = max(numbers_due, if word is "ci" | "interval" { 2 } else { 1 })
        is_complete = false
      }
      :open if sees_interval(Cursor { tokens, at: at + 1 }) => numbers_due = 2
      :open | :close | :mark(',' | ';') => {}
      :number(_) | :mark('∞') => {
        if token.kind.is_decimal() {
          if numbers_due == 0 { return false }
          numbers_due -= 1
        }

        is_complete = true
      }
      :relation(_) | :mark(_) => {
        numbers_due = max(numbers_due, 1)
        is_complete = false
      }
    }
  }

  is_complete
}

fn sees_interval(cursor: Cursor) -> Bool {
  cursor.peek() is :number(_)
    and cursor.peek(ahead: 1) is :mark(',' | ';' | '-') | :word("to")
    and cursor.peek(ahead: 2) is :number(_) | :mark('∞')
}

// No more tokens than this come between a label and its noun, as in "one-tailed Welch’s t-test".
const max_name = 6

// Whether the label that ends at the cursor goes on to something else, as in "one-tailed tests were
// used", "one-tailed = .018" or "one-sided 95% CI", and so says nothing of the result before it.
fn goes_on(take cursor: Cursor, follows_semicolon: Bool) -> Bool {
  for ahead in 0..=max_name {
    if cursor.sees_word(["test", "value"], ahead: ahead) {
      cursor.at += ahead + 1
      break
    }

    if cursor.peek(ahead: ahead) is not :word(_) | :mark('-' | '\'' | '’') { break }
  }

  match cursor.peek() {
    :word(word) => word is not "and" | "but"
    :relation(_) => true
    :number(_) => cursor.sees_decimal() or cursor.peek(ahead: 1) is :mark('%')
    :mark(',' | ':') => cursor.peek(ahead: 1).is_decimal()
      or (follows_semicolon and cursor.sees_word(["f", "t", "χ"], ahead: 1))
    else => false
  }
}

// Whether a label stands directly before a statistic, given what's `before` the label and `between`
// the two. A comma ends the remark "the rest were one-tailed, t(28)", but not "(one-tailed, t(28)".
fn introduces(before: Kind, between: [Token]) -> Bool {
  if between.is_empty() { return true }
  var cursor = Cursor { tokens: between }
  is_bracketed = before is :open and (cursor.skip(:mark(';')) or cursor.skip(:close))
  _ = cursor.skip(:mark(',')) or cursor.skip(:mark(':')) or cursor.skip(:open)
  cursor.is_done() and (is_bracketed or before is not :word(_))
}
