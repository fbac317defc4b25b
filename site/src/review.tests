import sim
import ./helpers { confirming_first, statuses_in }
import ./identities { results_in }
import ./rules/distributions { Distribution }

test "an impossible average waits until it's confirmed" {
  cats = "Cats scored well (M = 5.19, n = 28)."
  expect statuses_in(cats) == [Status.waiting]
  expect statuses_in(cats, notes: confirming_first(cats)) == [Status.flagged]
}

// Both are true of t = −2.47, whose one-tailed p-value is .99 if a rise was predicted.
test "a threshold that a negative t would meet isn't flagged" {
  passage = each("t(28) < 1.70, p = .99 (one-tailed)", "t(28) < 1, p = .02")
  expect statuses_in(passage) == [Status.unchecked]
}

test "an F that's said to be below zero isn't passed" {
  expect statuses_in("F(1, 28) < 0.00, p = .01") == [Status.unchecked]
}

test "a number that pasting has damaged is neither flagged nor passed" {
  passage = each(
    "t(28) = 2.20, p = 3.6 · 10−2",
    "t(28) = 2.20, p = 3.6 E-02",
    "χ2(1) = 1’234.5, p < .001",
    "t(28) ¼ 2:70, p ¼ 0:92",
    "t(28) = 0.50, p < 05",
  )
  expect statuses_in(passage) == [Status.unchecked]
}

test "a decimal comma before three digits isn't taken to mark thousands" {
  passage =
    each("t(28) = 2,201, p = .036", "F(1,450, 40,600) = 5.20, p = .017", "M = 3,471, n = 28")
  expect statuses_in(passage) == [Status.unchecked]
}

test "a sound test isn't flagged for a number that belongs to something else" {
  passage = each(
    "F(1, 28) = 4.84, η²_p = .15 (p = .036).",
    "F(2, 57) = 9.16, R² = .24, β = .31, p = .012.",
    "F(2, 57) = 1.16\n* p < .05, ** p < .01",
    "t(28) = 2.20 to 3.10, p = .004",
    "t(28) = 2.20 vs. t(30) = 3.10, p = .036 vs. .004",
  )
  expect not statuses_in(passage).has(:flagged)
}

test "an average between a statistic and its p-value is listed" {
  expect statuses_in("t(28) = 2.20 (3.47 ± 1.20), p = .036").has(:waiting)
}

test "a result isn't recomputed as a test that it only looks like" {
  passage = each(
    "A Wilcoxon test showed a rise, T(20) = 52, p = .048.",
    "t²(28) = 4.84, p = .036",
    "χ2(84, 2) = 7.52, p = .023",
  )
  expect statuses_in(passage) == [Status.unchecked]
}

const fragments: List<Text> = [
  "t", "F", "χ²", "M", "n", "p", "r", "df", "SD", "mean of", "and", "one-tailed", "Welch", "(", ")",
  ",", ";", ". ", " ", "\n", "=", "<", "−", "±", "0", "1", "28", "2.20", ".05", "1e99", "9999999",
  "t(28) = ", "F(1.5, 40) = ", ", p = ", "M = ", "n = ", " people",
]

test "any jumble of fragments gives results that are in order and have a status" (picks: List<u8>) {
  passage = picks.map(pick => fragments[pick % fragments.size]).join("")
  var end = 0
  for result in results_in(passage) {
    expect end <= result.span.start < result.span.end <= result.sentence.end <= passage.size
    expect result.subject is :test(_) or status_of(result, Notes {}) is :waiting | :unchecked
    end = result.span.end
  }
}

type SmallDf = Int where 1 <= it <= 500
type Thousandths = Int where 0 <= it <= 9_000
type FewPlaces = Int where 1 <= it <= 4

test "an honest test passes however it's rounded, and a p-value that's far off doesn't" (
  a: SmallDf,
  b: SmallDf,
  thousandths: Thousandths,
  places: FewPlaces,
  p_places: FewPlaces,
) {
  size = F64(thousandths) / 1000.0
  designs: List<(Text, Distribution)> = [
    ("t({a})", :t(F64(a))),
    ("F({a}, {b})", :f(F64(a), F64(b))),
    ("χ²({a})", :chi_square(F64(a))),
  ]
  for (heading, distribution) in designs {
    p = distribution.p_value(size)
    honest = "{heading} = {size.to_fixed(places)}, p = {p.to_fixed(p_places)}"
    mistaken = "{heading} = {size.to_fixed(4)}, p = {(p + 0.02).to_fixed(3)}"
    expect statuses_in("{honest}; {mistaken}") == [Status.consistent, :flagged]
  }
}

test "a correction doesn't reach past a quotation mark or a heading, but does past a wrapped line" {
  wrong = "t(28) = 2.20, p = .90."
  expect statuses_in("Bonferroni correction was used. “Recall” rose, {wrong}") == [Status.flagged]
  expect statuses_in("Tukey comparisons\nRecall rose, {wrong}") == [Status.flagged]
  expect statuses_in("After Bonferroni correction,\nrecall rose, t(28) = 2.20, p = .108.")
    == [Status.unchecked]
}

// Each of these names a correction, and none may have any bearing on the sentence beside it.
const headings: List<Text> = [
  "Tukey comparisons", "tukey comparisons", "3.2 Tukey comparisons", "Study 2: Bonferroni tests",
  "Holm’s method (Study 2)", "Tukey comparisons:", "Results\n3.1 Tukey comparisons",
]

const neighbors: List<Text> = [
  "Bonferroni correction was used.", "“Holm” was the method.", "\"Holm\" was the method.",
  "12 tests were corrected.", "45% were corrected.", "(Holm’s method was used.)",
  "fMRI data were corrected.", "p-values were corrected.", "• Holm’s method was used.",
  "We corrected those of Study 2.", "We asked, “Was it corrected?”", "Holm’s is in Appendix A.",
]

// These may stand under a heading.
const with_results: List<Text> = [
  "Recall rose, t(28) = 2.20, p = .90.",
  "“Recall” rose (t(28) = 2.20, p = .90).",
  "12 items rose, t(28) = 2.20, p = .90.",
  "fMRI signal rose, t(28) = 2.20, p = .90, in Study 2.",
  "Cats were liked (M = 3.47, n = 20).",
  "Cats were liked, M = 3.47, n = 20.",
]

// What an answer is kept under, and the status that there is without one.
fn standing(passage: Str) -> List<(Text, Status)> {
  results_in(passage).map(result => (result.identity, status_of(result, Notes {})))
}

test "a result stands as it does alone, whatever heading or sentences are beside it" (
  before: u8,
  after: u8,
) {
  gap = sim.one_of([" ", "  ", "\n", "\r\n"])
  (earlier, later) = (neighbors[before % neighbors.size], neighbors[after % neighbors.size])
  heading = "{sim.one_of(["", "{earlier}\n"])}{sim.one_of(headings)}{sim.one_of(["\n", " \r\n"])}"
  for sentence in with_results {
    for passage in ["{earlier}{gap}{sentence}{gap}{later}", "{heading}{sentence}{gap}{later}"] {
      expect (passage, standing(passage)) == (passage, standing(sentence))
    }
  }
}

const long_sentences: List<Text> = [
  "After Bonferroni correction, older Americans in Study 2 recalled 12 “Animal” words more, t(28) = 2.20, p = .108.",
  "Tukey tests of the 12 “Animal” words showed that older Americans did better (t(28) = 2.20, p = .108).",
  "Recall, F(1, 28) = 4.84, p = .108, rose among Americans (Lee et al. 2020, p. 12, Fig. 2) by Holm’s test.",
  "With Holm’s test, approx. 20 min. (i.e. 1 block) of “I like it.” (Item 3) helped, t(28) = 2.20, p = .108.",
  "By Tukey’s test, U.S. Americans with S. aureus etc. did better, t(28) = 2.20, p = .108.",
]

test "a sentence is still one, whichever of its spaces a PDF turns into line breaks" (
  is_broken: List<Bool>,
) {
  for sentence in long_sentences {
    var wrapped = ""
    for at, word in sentence.split(' ').list() {
      // A shorter first line could be a heading.
      gap = if at >= 3 and (is_broken.get(at - 3) else false) { "\n" } else { " " }
      wrapped.add("{gap}{word}")
    }

    expect (wrapped, statuses_in(wrapped)) == (wrapped, [Status.unchecked])
  }
}
