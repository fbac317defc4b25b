import unicode
import ../helpers { statuses_in, tests_in, verdicts }
import ../review { Status }
import ./passage { find_results }

test "a p-value that may be adjusted is left unchecked, and not flagged" {
  expect tests_in("t(28) = 2.20, p = .11 (Holm).")[0].verdict() is :adjusted
  expect tests_in("t(28) = 2.20, padj = .11.")[0].verdict() is :adjusted
  expect tests_in("In Stockholm, t(28) = 2.20, p = .11, uncorrected.")[0].verdict() is :disagrees
}

test "“adjusted”, a false discovery rate, an ε or a name before an abbreviation excuses a test" {
  passage = each(
    "It rose, t(28) = 2.20, p = .11 (adjusted).",
    "After corrections for the false discovery rate, t(28) = 2.20, p = .11.",
    "It rose, F(2, 58) = 5.20, p = .017, ε = .71.",
    "Bonferroni tests (see Suppl. Table 2) showed a rise, t(28) = 2.20, p = .11.",
  )
  expect statuses_in(passage) == [Status.unchecked]
}

test "a correction in the sentence before doesn't hide a flag" {
  before = each("(We used Bonferroni’s method there.)", "We used Bonferroni’s method there.12")
  expect statuses_in("{before} It fell, t(28) = 2.20, p = .11.") == [Status.flagged]
}

const correction_names: List<Text> = [
  "Bonferroni", "Holm’s method", "Tukey", "HSD", "Dunnett", "Games–Howell", "Sidak", "Šidák",
  "Scheffe", "Scheffé", "FDR", "FWE", "Benjamini–Hochberg", "corrected", "a correction",
  "a permutation test", "the bootstrap", "bootstrapped", "adjusted p", "multiple comparisons",
  "multiple testing", "Greenhouse–Geisser", "Huynh–Feldt",
]

test "a correction excuses a mismatch in its own sentence, and in no other" {
  (wrong, right) = ("t(28) = 2.20, p = .11", "t(28) = 2.20, p = .036")
  for name in correction_names {
    expect verdicts("It rose, {wrong}. With {name}, {wrong}, and {right}. It fell, {wrong}.")
      is [:disagrees, :adjusted, :agrees(_), :disagrees]
  }
}

const other_wordings: List<Text> = [
  "corrections", "correcting for three tests", "an adjustment", "adjustments", "it (adjusted)",
  "the false discovery rate", "the familywise rate", "the family-wise rate", "multiplicity",
  "a multiple comparison procedure", "multiple tests", "Newman–Keuls", "5,000 permutations",
  "bootstrapping", "Monte Carlo", "ε = .71", "epsilon = .71",
]

const endings: List<Text> = [
  ".", "?", ".)", ".]", ".”", ".\"", ".’)", ".12", ".3,4", ".¹²", ".[12]",
]

const asides: List<Text> = [
  "Fig. S1", "Figs. S1", "Suppl. Table 2", "Supp. Tab. S2", "Eq. A1", "Lee et al. Table 2",
]

test "a correction reaches just its own sentence, however it's worded and the sentences end" {
  wrong = "t(28) = 2.20, p = .11"
  (ending, aside) = (endings[each(0..endings.size)], asides[each(0..asides.size)])
  for name in correction_names + other_wordings {
    passage = "It rose, {wrong}, too{ending} With {name} (see {aside}), {wrong}, too{ending} It fell, {wrong}."
    expect (passage, verdicts(passage) is [:disagrees, :adjusted, :disagrees]) == (passage, true)
  }
}

test "an adjusted mean or a squared epsilon isn't a correction" {
  other = each("adjusted means", "adjusted R² = .1", "ε² = .1", "one family")
  expect verdicts("With {other}, t(28) = 2.20, p = .11.") is [:disagrees]
}

const corrected_forms: List<Text> = [
  "pbonf", "p_bonf", "pholm", "p_holm", "pTukey", "p_tukey", "Pcorr", "p_corr",
  "Bonferroni-adjusted p", "Bonferroni-corrected p", "Bonferroni–corrected P-value",
  "Bonferroni adjusted p",
]

// Each result's words, and whether it's a test.
fn pieces(passage: Str) -> List<(Text, Bool)> {
  find_results(passage).map(found => (Text(found.span.text_in(passage)), found.subject is :test(_)))
}

test "a corrected p-value is paired with its test, just where “padj” is" {
  layout = each(
    "t(28) = 2.20, NAME = .072",
    "t(28) = 2.20, d = 0.81 (NAME < .05)",
    "t(28) = 2.20, one-tailed NAME = .018",
    "t(28) = 2.20, NAME = .072, p = .036",
    "t(28) = 2.20, r = .31, NAME = .072",
    "F(2, 57) = 3.16; NAME = .15",
  )
  model = layout.replace("NAME", "padj")
  for name in corrected_forms {
    passage = layout.replace("NAME", name)
    expect pieces(passage)
      == pieces(model).map(((text, is_test)) => (text.replace("padj", name), is_test))
    expect (passage, verdicts(passage)) == (passage, verdicts(model))
  }

  for name in corrected_forms {
    expect verdicts("t(28) = 2.20, {name} = .072") is [:adjusted]
  }
}

test "a test that has a p-value keeps it, and the corrected one is listed apart" {
  joiner = each(", ", "; ", " (")
  for name in corrected_forms {
    passage = "It rose, t(28) = 2.20, p = .036{joiner}{name} = .109."
    expect find_results(passage).map(found => found.subject) is [:test(_), :unreadable(:lone_p)]
    expect (passage, verdicts(passage) is [:agrees(_)]) == (passage, true)
  }
}

test "a “pbonf” neither excuses another p-value nor takes its label" {
  expect verdicts("t(28) = 2.20, p = .003, pbonf = .009") is [:disagrees]
  expect verdicts("t(28) = 2.20, pbonf = .109, and t(28) = 2.20, p = .109")
    is [:adjusted, :disagrees]
  expect verdicts("t(28) = 2.20, p = .018 (one-tailed, pbonf = .054)") is [:agrees(_)]
}

test "Bonferroni’s name in prose still parts a statistic from a p-value" {
  words = each("Bonferroni-corrected tests gave", "Bonferroni")
  expect verdicts("F(2, 57) = 3.16, {words} p = .004") is [:no_p_value]
}

fn is_excused(words: Str) -> Bool {
  verdicts("With {words}, t(28) = 2.20, p = .11.") is [:adjusted]
}

test "a test is excused by counted comparisons, a form of ε, or an accented or broken name" {
  passage = each(
    "Recall rose, t(28) = 2.20, p = .108 (adjusted for three comparisons).",
    "It differed, F(2, 58) = 3.50, p = .055, εGG = .70.",
    "It differed, F(2, 58) = 3.50, p = .055, ϵ = .70.",
    "It differed, GG-adjusted F(2, 58) = 3.50, p = .055.",
    "By Šídák’s test, recall rose, t(28) = 2.20, p = .105.",
    "In Bonfer-\nroni tests, recall rose, t(28) = 2.20, p = .108.",
  )
  expect statuses_in(passage) == [Status.unchecked]
}

expect statuses_in("Adjusted for age, recall rose, t(28) = 2.20, p = .108.") == [Status.flagged]

const accented: List<Text> = ["Šídák", "Sidák", "Sídak", "Scheffé"]

test "a correction is recognized wherever pasting has broken it, and however its letters are set" {
  gap = each("", "\u{ad}", "\u{ad}\n", "-\n", "‐\r\n", "- ")
  for name in correction_names + other_wordings + accented + ["adjusted for three comparisons"] {
    for form in [name, unicode.nfd(name), name.replace("ff", "ﬀ").replace("st", "ﬆ")] {
      for (at, c) in unicode.char_indices(form) {
        if not unicode.is_lower(c)
            or not form[..at].chars.last().map(unicode.is_letter) is some(true) {
          continue
        }

        pasted = "{form[..at]}{gap}{form[at..]}"
        expect (pasted, is_excused(pasted)) == (pasted, true)
      }
    }
  }
}

test "being adjusted excuses a test if it's for comparisons or sphericity, and not for a covariate" {
  verb = each("adjusted", "adjusting", "Adjusted")
  for count in [
    "",
    "three ",
    "12 ",
    "the number of ",
    "all six pairwise ",
    "age and two post-hoc ",
  ] {
    for noun in ["comparisons", "tests", "contrasts"] {
      expect (count, noun, is_excused("{verb} for {count}{noun}")) == (count, noun, true)
    }
  }

  for method in ["GG-", "G–G ", "HF-", "sphericity-"] { expect is_excused("{method}adjusted F") }
  expect is_excused("{verb} for non-sphericity")
  for covariate in [
    "age", "age, tests", "age in all tests", "social comparisons", "two test scores",
  ] {
    expect (covariate, is_excused("{verb} for {covariate}")) == (covariate, false)
  }
}

test "an ε excuses a test in any form of the letter, with or without its owner, but not squared" {
  for letter in ["ε", "ϵ", "𝜀", "𝜖", "ɛ", "epsilon"] {
    for owner in ["", "GG", "_GG", " GG", "HF", "_HF"] {
      expect (letter, owner, is_excused("{letter}{owner} = .70")) == (letter, owner, true)
    }

    expect not is_excused("{letter}² = .10")
  }
}
