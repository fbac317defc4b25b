// What the tests that need no page share.
import ./reading/passage { find_results }
import ./review { Notes, Status, results_in }
import ./rules/verdict { Test, Verdict }

pub fn statuses_in(passage: Str, notes: Notes = Notes {}) -> List<Status> {
  results_in(passage).map(result => notes.status_of(result))
}

pub fn tests_in(passage: Str) -> List<Test> {
  find_results(passage)
    .filter_map(found => if found.subject is :test(reported) { some(reported) } else { none })
}

pub fn verdicts(passage: Str) -> List<Verdict> {
  tests_in(passage).map(reported => reported.verdict())
}

// Each average that's found, with the sample size that's suggested for it.
pub fn averages_in(passage: Str) -> List<Text> {
  find_results(passage).map(found => match found.subject {
    :average(average) =>
      "{average.text}{average.suggested_size().map(size => " of {size}") else ""}"
    :unreadable(obstacle) => "{obstacle.name}"
    :test(_) => "test"
  })
}
