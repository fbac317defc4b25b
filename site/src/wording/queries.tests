import ../identities { results_in }

fn queries_about(passage: Str, notes: Notes = Notes {}) -> List<Text> {
  wanted(results_in(passage), notes, passage).map(query => query.text)
}

test "a flagged test is queried with its place, its words and the recomputed range" {
  expect queries_about("It rose, t(28) = 2.20, p = .036. Then it fell (t(28) =\n2.20, p = .003).")
    == [
      "The sentence beginning “Then it fell…” reports “t(28) = 2.20, p = .003”. From the statistic and its degrees of freedom, allowing for rounding, we calculate a two-tailed p-value of .0358 to .0366. Could you please check these values, or let us know if the p-value was obtained in another way?",
    ]
}

test "a halved p-value prompts a question about tails" {
  expect queries_about("t(28) = 2.20, p = .018")[0].ends_with("if the test was one-tailed?")
}

// 103 / 20 is 5.15, and 104 / 20 is 5.2.
test "an impossible average is queried with what was assumed" {
  var notes = Notes {}
  expect queries_about("M = 5.19", notes: notes).is_empty()
  notes.answers[results_in("M = 5.19")[0].identity] = Answer {
    ratings: :whole,
    sample_size: 10,
    items: 2,
  }

  expect queries_about("M = 5.19", notes: notes) == [
    "The text reports “M = 5.19”. If this is the average of 2 whole-number ratings from each of 10 people, the nearest possible values are 5.1500 and 5.2000. Could you please confirm the average, and how many responses it is based on?",
  ]
}

test "an unchecked result is queried only on request, and a consistent one never" {
  passage = "t = 2.2, p = .03; t(28) = 2.20, p = .036"
  var notes = Notes {}
  expect queries_about(passage).is_empty()
  for result in results_in(passage) { notes.is_queried[result.identity] = true }
  expect queries_about(passage, notes: notes) == [
    "The text reports “t = 2.2, p = .03”. Could you please give the degrees of freedom for this test?",
  ]
}

test "each kind of unchecked result has its own question" {
  (passage, question) = each(
    ("t(28) = 2.20", "give the exact p-value for this test"),
    ("t(28) = 2.20, padj = .11", "confirm whether this p-value was adjusted, and how"),
    ("t(28) < 1, p = .01", "give the exact value of t, with its sign"),
    ("t(1, 28) = 2.20", "confirm the degrees of freedom for this test"),
    ("M = 3,47", "confirm the values that are meant here"),
    ("F(1, 9) = −3.2", "confirm the sign of this statistic"),
    ("Fs < 1", "give each of these tests in full"),
    ("p ≈ .03", "give this result’s statistic, degrees of freedom and p-value"),
    ("p = .03", "give the test statistic that goes with this p-value"),
  )
  var notes = Notes {}
  notes.is_queried[results_in(passage)[0].identity] = true
  expect queries_about(passage, notes: notes)
    == ["The text reports “{passage}”. Could you please {question}?"]
}

test "a sentence's opening words stop short of an earlier result" {
  expect queries_about("It rose, F(1, 9) = 3, and fell, t(28) = 2.20, p = .5")[0]
    .contains("“It rose…”")
}
