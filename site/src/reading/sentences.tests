import sim
import test_tabs { css }
import ../answers { Notes }
import ../helpers { statuses_in }
import ../identities { results_in }
import ../review { Status, status_of }
import ../steps { change_text, open_confirmed, statuses, type_for }
import ./tokens { tokenize }

fn texts(passage: Str) -> List<Text> {
  split(tokenize(passage))
    .map(tokens => Text(passage[tokens[0].span.start..tokens[tokens.size - 1].span.end]))
}

expect texts(" \n").is_empty()
expect texts("It rose, p = .03. It fell.") == ["It rose, p = .03.", "It fell."]
expect texts("Results\r\n\r\nIt rose,\nF(1, 9) = 3") == ["Results", "It rose,\nF(1, 9) = 3"]
expect texts("M = 3.1 vs. M = 4.2 (e.g. Lee et al. Table 2)").size == 1

fn sentence_count(passage: Str) -> Int { texts(passage).size }

test sentence_count {
  "We used Holm’s method. t(28) = 2.20."          => 2
  "It rose (p = .03). dogs came first."           => 2
  "It rose in the U.S. Dogs came first."          => 2
  "It took 3 mos. longer."                        => 1
  "It rose, t(28) = 2. 20, p = . 036."            => 1
  "Study 1 (N = 40)\nIt rose."                    => 2
  "Tukey comparisons\nt(28) = 2.20."              => 2
  "The Tukey test gave\nF(1, 28) = 4.84."         => 1
  "GG-adjusted\nF(2, 58) = 3.50."                 => 1
  "Appendix A\nIt rose."                          => 2
  "After Bonferroni correction\nAmericans rose."  => 1
  "Tukey tests showed that\nAmericans rose."      => 1
  "Tukey tests were as follows:\nAmericans rose." => 1
  "Tukey tests showed a rise\n(t(28) = 2.20)."    => 1
  "Greenhouse–\nGeisser tests rose."              => 1
  "Tukey tests of all the words showed a rise in older\nAmericans." => 1
}

test "a heading has up to eight words, and a longer one needs a blank line under it" {
  wrong = "Recall rose, t(28) = 2.20, p = .90."
  eight = "Tukey comparisons of all the second study words"
  nine = "Tukey comparisons of all the words in two studies"
  expect statuses_in("{eight}\n{wrong}") == [Status.flagged]
  expect statuses_in("{nine}\n{wrong}") == [Status.unchecked]
  expect statuses_in("{nine}\n\n{wrong}") == [Status.flagged]
}

test "a correction doesn't reach past a quotation mark or a heading, but does past a wrapped line" {
  wrong = "t(28) = 2.20, p = .90."
  expect statuses_in("Bonferroni correction was used. “Recall” rose, {wrong}") == [Status.flagged]
  expect statuses_in("Tukey comparisons\nRecall rose, {wrong}") == [Status.flagged]
  expect statuses_in("After Bonferroni correction,\nrecall rose, t(28) = 2.20, p = .108.")
    == [Status.unchecked]
}

// Each of these names a correction, and none may have any bearing on the sentence beside it.
const headings: List<Text> = [
  "Tukey comparisons", "tukey comparisons", "3.2 Tukey comparisons", "Study 2: Bonferroni tests",
  "Holm’s method (Study 2)", "Tukey comparisons:", "Results\n3.1 Tukey comparisons",
]

const neighbors: List<Text> = [
  "Bonferroni correction was used.", "“Holm” was the method.", "\"Holm\" was the method.",
  "12 tests were corrected.", "45% were corrected.", "(Holm’s method was used.)",
  "fMRI data were corrected.", "p-values were corrected.", "• Holm’s method was used.",
  "We corrected those of Study 2.", "We asked, “Was it corrected?”", "Holm’s is in Appendix A.",
]

// These may stand under a heading.
const with_results: List<Text> = [
  "Recall rose, t(28) = 2.20, p = .90.",
  "“Recall” rose (t(28) = 2.20, p = .90).",
  "12 items rose, t(28) = 2.20, p = .90.",
  "fMRI signal rose, t(28) = 2.20, p = .90, in Study 2.",
  "Cats were liked (M = 3.47, n = 20).",
  "Cats were liked, M = 3.47, n = 20.",
]

// What an answer is kept under, and the status that there is without one.
fn standing(passage: Str) -> List<(Text, Status)> {
  results_in(passage).map(result => (result.identity, status_of(result, Notes {})))
}

test "a result stands as it does alone, whatever heading or sentences are beside it" (
  before: u8,
  after: u8,
) {
  gap = sim.one_of([" ", "  ", "\n", "\r\n"])
  (earlier, later) = (neighbors[before % neighbors.size], neighbors[after % neighbors.size])
  heading = "{sim.one_of(["", "{earlier}\n"])}{sim.one_of(headings)}{sim.one_of(["\n", " \r\n"])}"
  for sentence in with_results {
    for passage in ["{earlier}{gap}{sentence}{gap}{later}", "{heading}{sentence}{gap}{later}"] {
      expect (passage, standing(passage)) == (passage, standing(sentence))
    }
  }
}

const long_sentences: List<Text> = [
  "After Bonferroni correction, older Americans in Study 2 recalled 12 “Animal” words more, t(28) = 2.20, p = .108.",
  "Tukey tests of the 12 “Animal” words showed that older Americans did better (t(28) = 2.20, p = .108).",
  "Recall, F(1, 28) = 4.84, p = .108, rose among Americans (Lee et al. 2020, p. 12, Fig. 2) by Holm’s test.",
  "With Holm’s test, approx. 20 min. (i.e. 1 block) of “I like it.” (Item 3) helped, t(28) = 2.20, p = .108.",
  "By Tukey’s test, U.S. Americans with S. aureus etc. did better, t(28) = 2.20, p = .108.",
]

test "a sentence is still one, whichever of its spaces a PDF turns into line breaks" (
  is_broken: List<Bool>,
) {
  for sentence in long_sentences {
    var wrapped = ""
    for at, word in sentence.split(' ').list() {
      // A shorter first line could be a heading.
      gap = if at >= 3 and (is_broken.get(at - 3) else false) { "\n" } else { " " }
      wrapped.add("{gap}{word}")
    }

    expect (wrapped, statuses_in(wrapped)) == (wrapped, [Status.unchecked])
  }
}

test "answers outlast mending the heading above, and then the next sentence" with test_tabs {
  (next, typo, mended) =
    each(("“Dogs” came frist.", "frist", "first"), ("12 poeple left early.", "poeple", "people"))
  var passage = "Reslts\nCats were liked (M = 3.47, n = 20). {next}"
  tab = open_confirmed(passage)
  type_for(tab, 1, "Ratings per person", "3")
  for (from, to) in [("Reslts", "Results"), (typo, mended)] {
    passage = passage.replace(from, to)
    change_text(tab, passage)
    expect statuses(tab) == ["Consistent"]
    expect tab.texts(css("td small")) == ["Possible with 60 ratings"]
  }
}
