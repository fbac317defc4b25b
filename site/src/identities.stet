// Tells a passage's results apart, and follows them through an edit.
import ./reading/finding { Found, Subject }
import ./reading/passage { find_results }
import ./reading/tokens { Span }

// `number` counts from 1. `context` is the result and the words near it in its sentence, with an
// average's suggested size, which may come from an earlier sentence. `identity` also tells it from
// its copies. Answers are saved under it, so its form can't change.
pub data Result {
  key number: Int,
  context: Text,
  identity: Text,
  span: Span,
  sentence: Span,
  subject: Subject,
}

// Whether the user can say how this result's p-value was obtained.
pub fn Result.asks_method(self) -> Bool { @subject is :test(reported) and reported.p is not none }

pub fn results_in(passage: Str) -> List<Result> {
  // Everything that the reader finds is listed as it was found, under a number of its own.
  claim result.size == find_results(passage).size
  claim every at, item in result {
    item.number == at + 1
      and Found { span: item.span, sentence: item.sentence, subject: item.subject }
        == find_results(passage)[at]
  }

  all_found = find_results(passage)
  contexts = all_found.map(found => context_of(found, passage))
  var totals = Map<Text, Int>(), seen = Map<Text, Int>(), results = List<Result>()
  for context in contexts { totals.get_or_insert(context, 0) += 1 }

  // If one of two identical sentences is deleted, the other mustn't inherit its answers.
  for at, found in all_found {
    context = contexts[at]
    edit copies = seen.get_or_insert(context, 0)
    copies += 1
    identity = "{context} ({copies} of {totals.get_or_insert(context, 0)})"
    results.push(Result {
      number: at + 1,
      context,
      identity,
      span: found.span,
      sentence: found.sentence,
      subject: found.subject,
    })
  }

  results
}

// A pasted table can be one enormous sentence, so only this much on each side of a result counts.
const context_bytes = 200

fn context_of(found: Found, passage: Str) -> Text {
  before = passage[found.sentence.start..found.span.start].last_bytes(context_bytes)
  after = passage[found.span.end..found.sentence.end].first_bytes(context_bytes)
  sample_size = if found.subject is :average(average) { average.suggested_size() else 0 } else { 0 }

  "{before}«{found.span.text_in(passage)}»{after} n = {sample_size}"
}

pub spec fn have_own_identities(results: [Result]) -> Bool {
  every later in 0..results.size {
    every earlier in 0..later { results[earlier].identity != results[later].identity }
  }
}

// A passage, and the results that are in it.
pub data Version { passage: Str, results: [Result] }

// The identities of a result on each side of an edit.
pub data Followed { was: Str, now: Str }

// An identity counts its result's copies, so an edit to another sentence can change it. A result
// that's plainly before or after all that was edited is found by its place, and any other is taken
// to have had the identity that it has now.
pub fn follow(before: Version, after: Version) -> List<Followed> {
  (old_text, new_text) = (before.passage.bytes, after.passage.bytes)
  same_start = old_text.common_prefix(new_text).size
  same_end = old_text.reversed().common_prefix(new_text.reversed()).size

  // Where the two overlap, as when one of two copies is deleted, the edit could be anywhere.
  shorter = min(old_text.size, new_text.size)
  (head, tail) = (min(same_start, shorter - same_end), min(same_end, shorter - same_start))

  by_start = Map.of(before.results, item => (Int(item.span.start), item.number))
  var followed = List<Followed>()
  for item in after.results {
    is_in_head = item.sentence.end <= head
    is_untouched = is_in_head or item.sentence.start >= new_text.size - tail
    shift = if is_in_head { 0 } else { old_text.size - new_text.size }
    var was: Str = item.identity
    if is_untouched and by_start.get(item.span.start + shift) is some(number) {
      earlier = before.results[number - 1]
      if earlier.context == item.context { was = earlier.identity }
    }

    followed.push(Followed { was, now: item.identity })
  }

  followed
}
