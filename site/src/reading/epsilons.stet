// Finds the ε that's printed with an F test. Another test's could flag a sound one, so where
// there's doubt this finds none.
import ./cursor { Cursor }
import ./finding { Found, Subject }
import ./tokens { Token, position_of }
import ./vocabulary/correction_words
import ./vocabulary/effect_words
import ./vocabulary/tail_words

// Gives each F test among a sentence's results its own ε.
pub fn fill_in(edit results: List<Found>, sentence: [Token]) {
  var places = List<Size>()
  for at in 0..sentence.size {
    if read(Cursor { tokens: sentence, at }) is not none { places.push(at) }
  }

  first = places.first() else return
  rivals = results.filter(found => may_be_f(found.subject))
  first_rival = rivals.first() else return

  // In "ε = .70, F(…) = …; ε = .80, F(…) = …" what follows one test belongs to the next.
  may_follow = first_rival.span.start < sentence[first].span.start
  for at in 0..results.size {
    if results[at].subject is not :test(_) or not may_be_f(results[at].subject) { continue }
    span = results[at].span
    limit = if may_follow {
      results.get(at + 1)?.span.start else results[at].sentence.end
    } else {
      span.end
    }

    epsilon = if places.size == 1 and rivals.size == 1 {
      read(Cursor { tokens: sentence, at: first })
    } else {
      (from, to) = (position_of(span.start, sentence), position_of(limit, sentence))
      seek(Cursor { tokens: sentence[..to], at: from }, position_of(span.end, sentence))
    }

    if edit results[at].subject is :test(reported) { reported.printed_epsilon = epsilon }
  }
}

fn may_be_f(subject: Subject) -> Bool {
  match subject {
    :test(reported) => reported.design is :f(_, _)
    :average(_) | :unreadable(:other_test | :lone_p | :percentage | :too_many_digits) => false
    :unreadable(_) => true
  }
}

// Looks from the start of a test, and after its `end` goes no further than its effect sizes.
fn seek(take cursor: Cursor, end: Size) -> Text? {
  while not cursor.is_done() {
    if read(cursor) is some(epsilon) { return epsilon }
    if cursor.at >= end and cursor.peek() is :word(word) and not may_lead_to_epsilon(word) { break }
    cursor.at += 1
  }

  none
}

fn may_lead_to_epsilon(word: Str) -> Bool {
  if word is "and" | "with" { return false }
  effect_words.before_p.has(word)
    or correction_words.before_epsilon.has(word)
    or tail_words.in_one_word(word) is not none
}

fn read(take cursor: Cursor) -> Text? {
  if not (cursor.skip_word(correction_words.epsilons) and cursor.skip(:relation(:equal))) {
    return none
  }

  cursor.read_measure()?.text
}
