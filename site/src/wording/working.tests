// What the working, the table and the query say of a test that has an answer. The ranges come from
// mpmath.
import ../answers { Notes }
import ../choices { Choice }
import ../identities { results_in }
import ./outcomes { outcome_of }
import ./queries

data Said { steps: List<Text>, remarks: List<Text>, row: Text, query: Text }

fn said(passage: Str, choice: Choice) -> Said {
  [result] = results_in(passage) else panic("there isn't one result")
  :test(read) = result.subject else panic("not a test")
  var notes = Notes {}
  notes.choices[result.identity] = choice
  reported = notes.answered(result, read)
  Said {
    steps: test_steps(reported).map(step => "{step.words} {step.value}"),
    remarks: test_remarks(reported),
    row: outcome_of(result, notes),
    query: queries.about(result, notes, passage) else "",
  }
}

const tripled = Choice { method: :bonferroni, comparisons: "3" }

test "an adjusted test that would agree unadjusted says so" {
  expect said("t(28) = 2.20, p = .036", tripled) == Said {
    steps: [
      "t = 2.20 stands for a size of 2.195 to 2.205",
      "With df = 28, that gives a two-tailed p-value of .0358 to .0366",
      "With a Bonferroni adjustment for 3 comparisons, the p-value becomes .108 to .110",
      "The printed p = .036 stands for .0355 to .0365",
    ],
    remarks: [
      "The two p-values are on opposite sides of .05, so this may bear on a conclusion.",
      "The printed p = .036 fits the unadjusted test. Authors often lower their threshold, and leave the p-value as it is.",
    ],
    row: "Recomputed p: .108 to .110, with a Bonferroni adjustment for 3 comparisons",
    query: "The text reports “t(28) = 2.20, p = .036”. From the statistic and its degrees of freedom, allowing for rounding, we calculate a two-tailed p-value of .108 to .110, with a Bonferroni adjustment for 3 comparisons. The printed p = .036 fits the unadjusted test. Could you please check these values, or let us know if the threshold was lowered instead?",
  }
}

test "the table and the query name each method" {
  holm = "a Holm, Benjamini–Hochberg, Tukey or Dunnett adjustment"
  (choice, words) = each(
    (Choice { method: :unadjusted }, ".235 to .239, with no adjustment"),
    (tripled, ".706 to .718, with a Bonferroni adjustment for 3 comparisons"),
    (
      Choice { ..tripled, comparisons: "1" },
      ".235 to .239, with a Bonferroni adjustment for 1 comparison",
    ),
    (
      Choice { ..tripled, method: :sidak },
      ".553 to .560, with a Šidák adjustment for 3 comparisons",
    ),
    (
      Choice { ..tripled, method: :up_to_bonferroni },
      ".235 to .718, with {holm} for 3 comparisons",
    ),
    (
      Choice { method: :up_to_bonferroni },
      ".235 to 1.00, with {holm} for any number of comparisons",
    ),
  )
  found = said("t(39) = 1.20, p = .100", choice)
  expect found.row == "Recomputed p: {words}" and found.remarks.is_empty()
  expect found.query.ends_with(
    "of {words}. Could you please check these values, or let us know if the p-value was obtained in another way?"
  )
}

test "a test with no range to compare says why" {
  (choice, row) = each(
    (Choice { method: :sidak }, "Šidák: needs the number of comparisons"),
    (Choice { method: :sphericity }, "Sphericity: needs a possible ε"),
    (Choice { method: :another_way }, "Obtained in another way, such as an exact test"),
  )
  expect said("F(2, 78) = 4.10, p = .035", choice).row == row
}

fn liking(p: Str, epsilon: Str) -> Said {
  said("We used Greenhouse–Geisser. F(2, 78) = 4.10, p = {p}", Choice {
    method: :sphericity,
    epsilon,
  })
}

test "a sphericity correction starts from exact degrees of freedom" {
  expect liking(".035", ".70").steps[1..4] == [
    "With df = 2 and 78, that gives a p-value of .0202 to .0204",
    "ε = .70 stands for .695 to .705",
    "With a sphericity correction of ε = .70, the p-value becomes .0344 to .0353",
  ]
  expect liking(".035", ".5").steps[2] == "ε = .5 stands for 1 ÷ 2 to .55"
  expect liking(".035", ".90").query
    .contains(".0240 to .0246, with a sphericity correction of ε = .90.")

  // With rounded degrees of freedom, .028 would fit the uncorrected test too.
  expect liking(".020", ".70").query.ends_with("if the p-value was left uncorrected?")
  expect liking(".028", ".70").query.ends_with("in another way?")
}

test "a remark about tails goes by the adjusted range, and by who chose them" {
  passage = "t(28) = 2.20, p = .054"
  expect said(passage, tripled).remarks
    == ["They would agree if the test was one-tailed, but the passage doesn’t say that it was."]
  expect said(passage, Choice { ..tripled, tails: :two }).remarks
    == ["They would agree if the test was one-tailed, but you chose two tails."]
  one_tailed = said(passage, Choice { ..tripled, tails: :one })
  expect one_tailed.remarks.is_empty()
    and one_tailed.steps[1].ends_with("one-tailed p-value of .0179 to .0183")
  expect one_tailed.row.starts_with("Recomputed p: .0538 to .0549, one-tailed, with a Bonferroni")
  expect said("t(28) = 2.20, p = .036", Choice { ..tripled, comparisons: "2" }).query
    .ends_with("if the threshold was lowered instead, or if the test was one-tailed?")
}

test "the working of a mismatch quotes a correction, wherever it's named" {
  remark = "The passage mentions “Bonferroni”, which may bear on how this p-value was obtained."
  passage = each("All were Bonferroni corrected. It rose, TEST.", "It rose, TEST (Bonferroni).")
  mismatch = passage.replace("TEST", "t(39) = 2.70, p = .031")
  expect said(mismatch, Choice {}).remarks == [remark]
    and said(mismatch, tripled).remarks.is_empty()
  expect said(passage.replace("TEST", "t(39) = 2.70, p = .010"), Choice {}).remarks.is_empty()
}
