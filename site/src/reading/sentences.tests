import ../helpers { statuses_in }
import ../review { Status }
import ./tokens { tokenize }

fn texts(passage: Str) -> List<Text> {
  split(tokenize(passage))
    .map(tokens => Text(passage[tokens[0].span.start..tokens[tokens.size - 1].span.end]))
}

expect texts(" \n").is_empty()
expect texts("It rose, p = .03. It fell.") == ["It rose, p = .03.", "It fell."]
expect texts("Results\r\n\r\nIt rose,\nF(1, 9) = 3") == ["Results", "It rose,\nF(1, 9) = 3"]
expect texts("M = 3.1 vs. M = 4.2 (e.g. Lee et al. Table 2)").size == 1

fn sentence_count(passage: Str) -> Int { texts(passage).size }

test sentence_count {
  "We used Holm’s method. t(28) = 2.20."          => 2
  "It rose (p = .03). dogs came first."           => 2
  "It rose in the U.S. Dogs came first."          => 2
  "It took 3 mos. longer."                        => 1
  "It rose, t(28) = 2. 20, p = . 036."            => 1
  "Study 1 (N = 40)\nIt rose."                    => 2
  "Tukey comparisons\nt(28) = 2.20."              => 2
  "The Tukey test gave\nF(1, 28) = 4.84."         => 1
  "GG-adjusted\nF(2, 58) = 3.50."                 => 1
  "Appendix A\nIt rose."                          => 2
  "After Bonferroni correction\nAmericans rose."  => 1
  "Tukey tests showed that\nAmericans rose."      => 1
  "Tukey tests were as follows:\nAmericans rose." => 1
  "Tukey tests showed a rise\n(t(28) = 2.20)."    => 1
  "Greenhouse–\nGeisser tests rose."              => 1
  "Tukey tests of all the words showed a rise in older\nAmericans." => 1
}

test "a heading has up to eight words, and a longer one needs a blank line under it" {
  wrong = "Recall rose, t(28) = 2.20, p = .90."
  eight = "Tukey comparisons of all the second study words"
  nine = "Tukey comparisons of all the words in two studies"
  expect statuses_in("{eight}\n{wrong}") == [Status.flagged]
  expect statuses_in("{nine}\n{wrong}") == [Status.unchecked]
  expect statuses_in("{nine}\n\n{wrong}") == [Status.flagged]
}
