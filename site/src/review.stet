// Puts the results in a passage together with what the user has said about them.
import json { Json }
import ./choices { Choice }
import ./reading/finding { Found, Subject }
import ./reading/passage { find_results }
import ./reading/tokens { Span }
import ./rules/ratings { Answer }
import ./rules/verdict { Test }

pub table Status | label: Str {
  flagged        | "Flagged"
  waiting        | "To confirm"
  unchecked      | "Unchecked"
  consistent     | "Consistent"
}

// `number` counts from 1. `context` stays the same while the result's own sentence does, and
// `identity` also tells it from its copies.
pub data Result {
  key number: Int,
  context: Text,
  identity: Text,
  span: Span,
  sentence: Span,
  subject: Subject,
}

// Whether the user can say how this result's p-value was obtained.
pub fn Result.asks_method(self) -> Bool { @subject is :test(reported) and reported.p is not none }

// What the user has said, by each result's identity.
pub data Notes {
  answers: Map<Text, Answer> = Map(),
  choices: Map<Text, Choice> = Map(),
  is_queried: Map<Text, Bool> = Map(),
}

pub Notes is Json

pub fn results_in(passage: Str) -> List<Result> {
  // Everything that the reader finds is listed as it was found, under a number of its own.
  claim result.size == find_results(passage).size
  claim every at, item in result {
    item.number == at + 1
      and Found { span: item.span, sentence: item.sentence, subject: item.subject }
        == find_results(passage)[at]
  }

  all_found = find_results(passage)
  contexts = all_found.map(found => context_of(found, passage))
  var totals = Map<Text, Int>(), seen = Map<Text, Int>(), results = List<Result>()
  for context in contexts { totals.get_or_insert(context, 0) += 1 }

  // If one of two identical sentences is deleted, the other mustn't inherit its answers.
  for at, found in all_found {
    context = contexts[at]
    edit copies = seen.get_or_insert(context, 0)
    copies += 1
    identity = "{context} ({copies} of {totals.get_or_insert(context, 0)})"
    results.push(Result {
      number: at + 1,
      context,
      identity,
      span: found.span,
      sentence: found.sentence,
      subject: found.subject,
    })
  }

  results
}

// A pasted table can be one enormous sentence, so only this much on each side of a result counts.
const context_bytes = 200

fn context_of(found: Found, passage: Str) -> Text {
  before = passage[found.sentence.start..found.span.start].last_bytes(context_bytes)
  after = passage[found.span.end..found.sentence.end].first_bytes(context_bytes)
  sample_size = if found.subject is :average(average) { average.suggested_size() else 0 } else { 0 }

  "{before}«{found.span.text_in(passage)}»{after} n = {sample_size}"
}

// The user's answer, or else an unconfirmed one with the sample size that the passage suggests.
pub fn Notes.answer_for(self, result: Result) -> Answer {
  if @answers.get(result.identity) is some(answer) { return answer }
  sample_size = if result.subject is :average(average) { average.suggested_size() } else { none }
  Answer { sample_size, items: 1 }
}

// Whether this is an average that has had neither a Yes nor a No.
pub fn Notes.is_unanswered(self, item: Result) -> Bool {
  claim result
    == (item.subject is :average(_)
      and @answers.get(item.identity)?.ratings is not some(:whole | :not_whole))

  item.subject is :average(_) and @answer_for(item).ratings == :unanswered
}

// Why confirming all leaves an average for the user to look at.
pub type Doubt = guessed_size | measurement

pub fn Notes.doubt_about(self, item: Result) -> Doubt? {
  :average(average) = item.subject else return none
  if not @is_unanswered(item) { return none }
  if average.is_measurement { return :measurement }

  // An answer that was saved before typing was marked shows it only by its number.
  answer = @answer_for(item)
  is_typed = answer.sample_size is not none
    and (answer.has_typed_size or answer.sample_size != average.suggested_size())
  if average.suggestion is :guess_among_several(_) and not is_typed { :guessed_size } else { none }
}

// Whether confirming all would say Yes for this result.
pub fn Notes.would_confirm(self, item: Result) -> Bool {
  // Only being a measurement, or a doubt about its size, keeps an unanswered average out. Typing a
  // size settles the second.
  claim if result { @is_unanswered(item) }
  claim if item.subject is :average(average) and @is_unanswered(item) {
    answer = @answer_for(item)
    has_size = average.suggestion is not :guess_among_several(_)
      or (answer.has_typed_size and answer.sample_size is not none)
    if has_size and not average.is_measurement { result }
  }

  @is_unanswered(item) and @doubt_about(item) is none
}

spec fn have_own_identities(results: [Result]) -> Bool {
  every later in 0..results.size {
    every earlier in 0..later { results[earlier].identity != results[later].identity }
  }
}

// Says Yes for each unanswered average that isn't in doubt. Each keeps its own numbers.
pub fn Notes.confirm_all(edit self, results: [Result]) {
  claim identical(self, Notes { ..old self, answers: @answers })

  // Each is confirmed, however many there are.
  claim if have_own_identities(results) {
    every item in results {
      if (old self).would_confirm(item) {
        @answers.get(item.identity)
          == Answer { ..(old self).answer_for(item), ratings: :whole, is_said_of_all: true }
      }
    }
  }

  // Nothing is said of any other result, so a Yes or No is never overruled.
  claim every identity: Text {
    @answers.get(identity) == (old @answers).get(identity)
      or any item in results { item.identity == identity and (old self).would_confirm(item) }
  }

  // No average is checked with a size that's only a guess among several, unless the user typed it.
  claim if have_own_identities(results) {
    every item in results {
      if item.subject is :average(average)
          and average.suggestion is :guess_among_several(_)
          and @answers.get(item.identity) != (old @answers).get(item.identity) {
        (old @answers).get(item.identity) is some(given)
          and given.sample_size is not none
          and (given.has_typed_size or given.sample_size != average.suggested_size())
      }
    }
  }

  // Nor is an age or a measurement taken for ratings.
  claim if have_own_identities(results) {
    every item in results {
      if item.subject is :average(average) and average.is_measurement {
        @answers.get(item.identity) == (old @answers).get(item.identity)
      }
    }
  }

  for at, item in results {
    invariant if have_own_identities(results) {
      every index, other in results {
        @answers.get(other.identity)
          == if index < at and (old self).would_confirm(other) {
            some(Answer { ..(old self).answer_for(other), ratings: :whole, is_said_of_all: true })
          } else {
            (old @answers).get(other.identity)
          }
      }
    }

    if @would_confirm(item) {
      @answers[item.identity] = Answer {
        ..@answer_for(item),
        ratings: :whole,
        is_said_of_all: true,
      }
    }
  }
}

// Undoes `confirm_all`, but for the averages that have since had an answer of their own.
pub fn Notes.take_back_all(edit self) {
  claim identical(self, Notes { ..old self, answers: @answers })
  claim every identity: Text {
    if (old @answers).get(identity) is some(before) and before.is_said_of_all {
      @answers.get(identity) == Answer { ..before, ratings: :unanswered, is_said_of_all: false }
    } else {
      @answers.get(identity) == (old @answers).get(identity)
    }
  }

  for _, edit answer in @answers {
    if answer.is_said_of_all { answer.say(:unanswered) }
  }
}

pub fn Notes.choice_for(self, item: Result) -> Choice { @choices.get(item.identity) else Choice {} }

// The result's test, under the user's answer about it.
pub fn Notes.answered(self, item: Result, reported: Test) -> Test {
  claim if not @choices.has(item.identity) { result == reported }

  @choice_for(item).applied_to(reported)
}

// Gives a method and its m to the tests that have these identities. An ε is its own test's alone.
pub fn Notes.share(edit self, given: Choice, identities: [Text]) {
  claim identical(self, Notes { ..old self, choices: @choices })
  claim every identity: Text {
    if given.method != :sphericity and identities.has(identity) {
      before = (old @choices).get(identity) else Choice {}
      @choices.get(identity)
        == Choice { ..before, method: given.method, comparisons: given.comparisons }
    } else {
      @choices.get(identity) == (old @choices).get(identity)
    }
  }

  if given.method == :sphericity { return }
  for identity in identities {
    own = @choices.get(identity) else Choice {}
    @choices[identity] = Choice { ..own, method: given.method, comparisons: given.comparisons }
  }
}

pub fn Notes.status_of(self, item: Result) -> Status {
  // Nothing is flagged or passed unless it was read and checked.
  claim if item.subject is :unreadable(_) { result == :unchecked }
  claim if item.subject is :test(reported) {
    verdict = @answered(item, reported).verdict()
    (result == :flagged) == (verdict is :disagrees)
      and (result == :consistent) == (verdict is :agrees(_))
      and (result == :waiting) == (verdict is :needs(_))
  }

  claim if item.subject is :average(average) and result is :flagged | :consistent {
    @answers.get(item.identity) is some(answer)
      and answer.ratings == :whole
      and (result == :flagged) == (ratings.verdict(average.mean, answer) == :impossible)
  }

  // And a confirmed average isn't left waiting.
  claim if item.subject is :average(_) and @answers.get(item.identity) is some(answer) {
    (result is :flagged | :consistent) == (answer.ratings == :whole and answer.count() is not none)
  }

  match item.subject {
    :unreadable(_) => :unchecked
    :test(reported) => match @answered(item, reported).verdict() {
      :agrees(_) => :consistent
      :disagrees => :flagged
      :needs(_) => :waiting
      :no_p_value | :adjusted | :depends_on_sign | :another_way => :unchecked
    }
    :average(average) => match ratings.verdict(average.mean, @answer_for(item)) {
      :possible => :consistent
      :impossible => :flagged
      :unconfirmed | :needs_size => :waiting
      :not_whole => :unchecked
    }
  }
}

// Whatever is said of other results, a test's status follows from its own answer.
pub proof fn only_its_own_answer_counts(before: Notes, after: Notes, item: Result) {
  require item.subject is :test(_)
  require before.choices.get(item.identity) == after.choices.get(item.identity)

  claim before.status_of(item) == after.status_of(item)
}

// A result's identity counts its copies, so an edit to another sentence can change it. This moves
// what was said of each such result, if it's plainly before or after all that was edited.
pub fn Notes.follow_edit(edit self, before: Str, earlier: [Result], after: Str, results: [Result]) {
  same_start = before.bytes.common_prefix(after.bytes).size
  same_end = before.bytes.reversed().common_prefix(after.bytes.reversed()).size

  // Where the two overlap, as when one of two copies is deleted, the edit could be anywhere.
  shorter = min(before.size, after.size)
  (head, tail) = (min(same_start, shorter - same_end), min(same_end, shorter - same_start))

  by_start = Map.of(earlier, item => (Int(item.span.start), item.number))
  said = copy self
  for item in results {
    is_in_head = item.sentence.end <= head
    if not is_in_head and item.sentence.start < after.size - tail { continue }
    shift = if is_in_head { 0 } else { before.size - after.size }
    was = earlier[(by_start.get(item.span.start + shift) else continue) - 1]
    if was.context != item.context { continue }
    put(edit @answers, item.identity, said.answers.get(was.identity))
    put(edit @choices, item.identity, said.choices.get(was.identity))
    put(edit @is_queried, item.identity, said.is_queried.get(was.identity))
  }
}

fn put<T>(edit said: Map<Text, T>, identity: Str, take value: T?) {
  if take value is some(given) { said[identity] = given } else { _ = said.swap_remove(identity) }
}

// Forgets what was said about results that are no longer in the passage.
pub fn Notes.keep_only(edit self, results: [Result]) {
  present = Set.of(results.map(result => result.identity))
  @answers.retain((identity, _) => present.has(identity))
  @choices.retain((identity, _) => present.has(identity))
  @is_queried.retain((identity, _) => present.has(identity))
}
