// What the tests that need no page share.
import ./answers { Notes }
import ./choices { Choice }
import ./identities { results_in }
import ./reading/passage { find_results }
import ./review { Status, status_of }
import ./rules/ratings { Answer }
import ./rules/verdict { Test, Verdict }

pub fn statuses_in(passage: Str, notes: Notes = Notes {}) -> List<Status> {
  results_in(passage).map(result => status_of(result, notes))
}

pub fn tests_in(passage: Str) -> List<Test> {
  find_results(passage)
    .filter_map(found => if found.subject is :test(reported) { some(reported) } else { none })
}

pub fn verdicts(passage: Str) -> List<Verdict> {
  tests_in(passage).map(reported => reported.verdict())
}

// Each average that's found, with the sample size that's suggested for it.
pub fn averages_in(passage: Str) -> List<Text> {
  find_results(passage).map(found => match found.subject {
    :average(average) =>
      "{average.text}{average.suggested_size().map(size => " of {size}") else ""}"
    :unreadable(obstacle) => "{obstacle.name}"
    :test(_) => "test"
  })
}

// Says Yes for the passage's first result.
pub fn confirming_first(passage: Str) -> Notes {
  first = results_in(passage)[0]
  var notes = Notes {}
  notes.answers[first.identity] = Answer { ..notes.answer_for(first), ratings: :whole }
  notes
}

// Gives the answer to the passage's first result.
pub fn answering(passage: Str, choice: Choice) -> Notes {
  var notes = Notes {}
  notes.choices[results_in(passage)[0].identity] = choice
  notes
}
