// What the user has said about a passage's results.
import json { Json }
import ./choices { Choice }
import ./identities { Followed, Result, Version, have_own_identities }
import ./rules/ratings { Answer }
import ./rules/verdict { Test }

// What the user has said, by each result's identity.
pub data Notes {
  answers: Map<Text, Answer> = Map(),
  choices: Map<Text, Choice> = Map(),
  is_queried: Map<Text, Bool> = Map(),
}

pub Notes is Json

// The user's answer, or else an unconfirmed one with the sample size that the passage suggests.
pub fn Notes.answer_for(self, result: Result) -> Answer {
  if @answers.get(result.identity) is some(answer) { return answer }
  sample_size = if result.subject is :average(average) { average.suggested_size() } else { none }
  Answer { sample_size, items: 1 }
}

// Whether this is an average that has had neither a Yes nor a No.
pub fn Notes.is_unanswered(self, item: Result) -> Bool {
  claim result
    == (item.subject is :average(_)
      and @answers.get(item.identity)?.ratings is not some(:whole | :not_whole))

  item.subject is :average(_) and @answer_for(item).ratings == :unanswered
}

// Why confirming all leaves an average for the user to look at.
pub type Doubt = guessed_size | measurement

pub fn Notes.doubt_about(self, item: Result) -> Doubt? {
  :average(average) = item.subject else return none
  if not @is_unanswered(item) { return none }
  if average.is_measurement { return :measurement }

  // An answer that was saved before typing was marked shows it only by its number.
  answer = @answer_for(item)
  is_typed = answer.sample_size is not none
    and (answer.has_typed_size or answer.sample_size != average.suggested_size())
  if average.suggestion is :guess_among_several(_) and not is_typed { :guessed_size } else { none }
}

// Whether confirming all would say Yes for this result.
pub fn Notes.would_confirm(self, item: Result) -> Bool {
  // Only being a measurement, or a doubt about its size, keeps an unanswered average out. Typing a
  // size settles the second.
  claim if result { @is_unanswered(item) }
  claim if item.subject is :average(average) and @is_unanswered(item) {
    answer = @answer_for(item)
    has_size = average.suggestion is not :guess_among_several(_)
      or (answer.has_typed_size and answer.sample_size is not none)
    if has_size and not average.is_measurement { result }
  }

  @is_unanswered(item) and @doubt_about(item) is none
}

// Says Yes for each unanswered average that isn't in doubt. Each keeps its own numbers.
pub fn Notes.confirm_all(edit self, results: [Result]) {
  claim identical(self, Notes { ..old self, answers: @answers })

  // Each is confirmed, however many there are.
  claim if have_own_identities(results) {
    every item in results {
      if (old self).would_confirm(item) {
        @answers.get(item.identity)
          == Answer { ..(old self).answer_for(item), ratings: :whole, is_said_of_all: true }
      }
    }
  }

  // Nothing is said of any other result, so a Yes or No is never overruled.
  claim every identity: Text {
    @answers.get(identity) == (old @answers).get(identity)
      or any item in results { item.identity == identity and (old self).would_confirm(item) }
  }

  // No average is checked with a size that's only a guess among several, unless the user typed it.
  claim if have_own_identities(results) {
    every item in results {
      if item.subject is :average(average)
          and average.suggestion is :guess_among_several(_)
          and @answers.get(item.identity) != (old @answers).get(item.identity) {
        (old @answers).get(item.identity) is some(given)
          and given.sample_size is not none
          and (given.has_typed_size or given.sample_size != average.suggested_size())
      }
    }
  }

  // Nor is an age or a measurement taken for ratings.
  claim if have_own_identities(results) {
    every item in results {
      if item.subject is :average(average) and average.is_measurement {
        @answers.get(item.identity) == (old @answers).get(item.identity)
      }
    }
  }

  for at, item in results {
    invariant if have_own_identities(results) {
      every index, other in results {
        @answers.get(other.identity)
          == if index < at and (old self).would_confirm(other) {
            some(Answer { ..(old self).answer_for(other), ratings: :whole, is_said_of_all: true })
          } else {
            (old @answers).get(other.identity)
          }
      }
    }

    if @would_confirm(item) {
      @answers[item.identity] = Answer {
        ..@answer_for(item),
        ratings: :whole,
        is_said_of_all: true,
      }
    }
  }
}

// Undoes `confirm_all`, but for the averages that have since had an answer of their own.
pub fn Notes.take_back_all(edit self) {
  claim identical(self, Notes { ..old self, answers: @answers })
  claim every identity: Text {
    if (old @answers).get(identity) is some(before) and before.is_said_of_all {
      @answers.get(identity) == Answer { ..before, ratings: :unanswered, is_said_of_all: false }
    } else {
      @answers.get(identity) == (old @answers).get(identity)
    }
  }

  for _, edit answer in @answers {
    if answer.is_said_of_all { answer.say(:unanswered) }
  }
}

pub fn Notes.choice_for(self, item: Result) -> Choice { @choices.get(item.identity) else Choice {} }

// The result's test, under the user's answer about it.
pub fn Notes.answered(self, item: Result, reported: Test) -> Test {
  claim if not @choices.has(item.identity) { result == reported }

  @choice_for(item).applied_to(reported)
}

// Gives a method and its m to the tests whose identities are `ticked`. An ε is its own test's
// alone.
pub fn Notes.share(edit self, given: Choice, ticked: [Text]) {
  claim identical(self, Notes { ..old self, choices: @choices })
  claim every identity: Text {
    if given.method != :sphericity and ticked.has(identity) {
      before = (old @choices).get(identity) else Choice {}
      @choices.get(identity)
        == Choice { ..before, method: given.method, comparisons: given.comparisons }
    } else {
      @choices.get(identity) == (old @choices).get(identity)
    }
  }

  if given.method == :sphericity { return }
  for identity in ticked {
    own = @choices.get(identity) else Choice {}
    @choices[identity] = Choice { ..own, method: given.method, comparisons: given.comparisons }
  }
}

// Keeps what was said of each result that's still in the passage, and forgets the rest.
pub fn Notes.follow_edit(edit self, before: Version, after: Version) {
  followed = identities.follow(before, after)
  @answers = carried_over(@answers, followed)
  @choices = carried_over(@choices, followed)
  @is_queried = carried_over(@is_queried, followed)
}

fn carried_over<T: Copy>(said: Map<Text, T>, followed: [Followed]) -> Map<Text, T> {
  var kept = Map<Text, T>()
  for identity in followed {
    if said.get(identity.was) is some(given) { kept[identity.now] = given }
  }

  kept
}
