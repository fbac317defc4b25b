import sim
import unicode
import ../helpers { tests_in, verdicts }
import ../rules/distributions { Distribution }
import ./passage { find_results }

fn sides(passage: Str) -> List<Sidedness> { tests_in(passage).map(reported => reported.sidedness) }

const halved = "t(28) = 2.20, p = .018"

test "a one-tailed label belongs to its own test" {
  expect sides("It rose, {halved} (one-tailed). It fell, {halved}.") == [Sidedness.one, :two]
  expect sides("It rose, t(28) = 2.20, one-sided p = .018.") == [Sidedness.one]
  expect sides("It rose, {halved}, and fell, {halved}, 1-tailed.") == [Sidedness.either, :one]
}

test "a test that adds a one-tailed p-value is two-tailed, unless there's a general remark" {
  both = "t(28) = 2.20, p = .036 (one-tailed p = .018)"
  expect sides("It rose, {both}, and fell, {both}.") == [Sidedness.two, :two]
  expect sides("It rose, {both}, and fell, {halved}.") == [Sidedness.two, :either]
  expect sides("Planned tests were one-tailed. It rose, {both}.") == [Sidedness.either]
}

test "a general remark lets any test be one-tailed" {
  expect sides("It rose, {halved}. Planned tests were one-tailed.") == [Sidedness.either]
  expect sides("It rose, {halved}, with significance set at one-tailed p < .05. It fell, {halved}.")
    == [Sidedness.either, :either]
  expect sides("It rose in one group, {halved}, two-tailed and non-directional.") == [Sidedness.two]
}

// Ways of giving a test's p-values. ONE stands for the one-tailed value, and TWO for the
// two-tailed.
const layouts: List<Text> = [
  "LABEL p = ONE",
  "p = ONE (LABEL)",
  "p = ONE (LABEL p-value)",
  "p = ONE, LABEL test",
  "p = ONE, LABEL, p = TWO, two-tailed",
  "p = ONE (LABEL), p = TWO (two-tailed)",
  "p = ONE (LABEL; p = TWO two-tailed)",
  "p = ONE, LABEL (p = TWO two-tailed)",
  "LABEL p = ONE (two-tailed p = TWO)",
  "two-tailed p = TWO, LABEL p = ONE",
  "p = TWO (LABEL p = ONE)",
  "p = TWO; LABEL\nP ≤ ONE",
  "p = TWO [LABEL p-value = ONE]",
  "p = TWO (LABEL p value of ONE)",
  "p = TWO (LABEL: p = ONE)",
  "p = TWO (LABEL, p = ONE)",
  "p = TWO (LABEL test, p = ONE)",
  "p = TWO, d = 0.81 (LABEL p = ONE)",
]

// The effect is in the predicted direction, and big enough that the two p-values print differently.
type Hundredths = Int where 100 <= it <= 350
type SmallDf = Int where 1 <= it <= 500

test "a test passes if each p-value is what its label says, and is flagged if they're swapped" (
  df: SmallDf,
  hundredths: Hundredths,
) {
  size = F64(hundredths) / 100.0
  p = Distribution.t(F64(df)).p_value(size)
  (one, two) = ((p / 2.0).to_fixed(5), p.to_fixed(5))
  label = sim.one_of(["one-tailed", "one-sided", "One tailed", "1-tailed", "one‐tail"])
  for layout in layouts {
    form = "It rose, t({df}) = {size.to_fixed(2)}, {layout.replace("LABEL", label)}."
    honest = form.replace("ONE", one).replace("TWO", two)
    swapped = form.replace("ONE", two).replace("TWO", one)
    unlabelled = "It fell, t({df}) = {size.to_fixed(2)}, p = {one}."
    passage = "{honest} {swapped} {unlabelled}"
    expect verdicts(passage) is [:agrees(_), :disagrees, :disagrees]
  }
}

const one_tailed: List<Text> = [
  "one-tailed", "1-sided", "onetailed", "onesided", "one—tailed", "single-tailed", "right-tailed",
  "left-tailed", "upper-tailed", "lower tailed",
]

const two_tailed: List<Text> = ["two-tailed", "2-tailed", "Two sided", "twotailed", "twosided"]

const labelled: List<Text> = [
  "p = P (LABEL)", "p = P, LABEL", "p = P; LABEL", "LABEL p = P", "p = P (LABEL t-test)",
  "p = P, LABEL Welch’s t test, d = 0.81", "p = P, LABEL and it stayed there",
]

// Whether each of t(28) = 2.20's p-values passes, the one-tailed and then the two-tailed.
fn passes(form: Str) -> List<Bool> {
  [".018", ".036"].map(p => verdicts(form.replace("= P", "= {p}"))[0] is :agrees(_))
}

test "a test's own label settles its tails, whatever is said of other tests" {
  elsewhere = each(
    ".",
    ". Planned tests were one-tailed.",
    ". Other tests were two-tailed.",
    ", and fell, t(9) = 2.26, p = .025 (one-tailed).",
  )
  for layout in labelled {
    for label in one_tailed + two_tailed {
      form = "It rose, t(28) = 2.20, {layout.replace("LABEL", label)}{elsewhere}"
      expect (form, passes(form)) == (form, [one_tailed.has(label), two_tailed.has(label)])
    }
  }
}

test "words that go on to something else don't hold the test before them to one tail" {
  rest = each(" tests were used for the rest", " t(9) = 2.26, p = .025", " 95% CI [0.1, ∞]")
  for joiner in [", ", "; ", " ("] {
    for label in one_tailed {
      form = "It rose, t(28) = 2.20, p = P{joiner}{label}{rest}."
      expect (form, passes(form)) == (form, [true, true])
    }
  }

  expect passes("t(28) = 2.20, p = P; one-tailed t-test, t(9) = 2.26, p = .025") == [true, true]
}

test "a label that introduces a bare number isn't the label of the p-value before it" {
  (joiner, link) = (each(" (", ", ", "; "), each(" ", ": ", " = ", " < ", ", "))
  for (own, other) in [(".018", "two-tailed{link}.036"), (".036", "one-tailed{link}.018")] {
    passage = "Planned tests were one-tailed. It rose, t(28) = 2.20, p = {own}{joiner}{other}."
    expect (passage, verdicts(passage) is [:agrees(_)]) == (passage, true)
  }
}

test "a p-value that may be adjusted is left unchecked, and not flagged" {
  expect tests_in("t(28) = 2.20, p = .11 (Holm).")[0].verdict() is :adjusted
  expect tests_in("t(28) = 2.20, padj = .11.")[0].verdict() is :adjusted
  expect tests_in("In Stockholm, t(28) = 2.20, p = .11, uncorrected.")[0].verdict() is :disagrees
}

// With 5.4 degrees of freedom p is .0273, and with exactly 5 it's .0301.
test "whole degrees of freedom are exact, unless the passage says that they were estimated" {
  expect tests_in("t(5) = 3.00, p = .027.")[0].verdict() is :disagrees
  expect tests_in("We used Welch’s test. It rose, t(5) = 3.00, p = .027.")[0].verdict()
    is :agrees(_)
  expect tests_in("We used Welch’s test. It rose, t(5) = 3.00, p = .020.")[0].verdict()
    is :disagrees
}

const corrections: List<Text> = [
  "Bonferroni", "Holm’s method", "Tukey", "HSD", "Dunnett", "Games–Howell", "Sidak", "Šidák",
  "Scheffe", "Scheffé", "FDR", "FWE", "Benjamini–Hochberg", "corrected", "a correction",
  "a permutation test", "the bootstrap", "bootstrapped", "adjusted p", "multiple comparisons",
  "multiple testing", "Greenhouse–Geisser", "Huynh–Feldt",
]

test "a correction excuses a mismatch in its own sentence, and in no other" {
  (wrong, right) = ("t(28) = 2.20, p = .11", "t(28) = 2.20, p = .036")
  for name in corrections {
    expect verdicts("It rose, {wrong}. With {name}, {wrong}, and {right}. It fell, {wrong}.")
      is [:disagrees, :adjusted, :agrees(_), :disagrees]
  }
}

const other_wordings: List<Text> = [
  "corrections", "correcting for three tests", "an adjustment", "adjustments", "it (adjusted)",
  "the false discovery rate", "the familywise rate", "the family-wise rate", "multiplicity",
  "a multiple comparison procedure", "multiple tests", "Newman–Keuls", "5,000 permutations",
  "bootstrapping", "Monte Carlo", "ε = .71", "epsilon = .71",
]

const endings: List<Text> = [
  ".", "?", ".)", ".]", ".”", ".\"", ".’)", ".12", ".3,4", ".¹²", ".[12]",
]

const asides: List<Text> = [
  "Fig. S1", "Figs. S1", "Suppl. Table 2", "Supp. Tab. S2", "Eq. A1", "Lee et al. Table 2",
]

test "a correction reaches just its own sentence, however it's worded and the sentences end" {
  wrong = "t(28) = 2.20, p = .11"
  (ending, aside) = (endings[each(0..endings.size)], asides[each(0..asides.size)])
  for name in corrections + other_wordings {
    passage = "It rose, {wrong}, too{ending} With {name} (see {aside}), {wrong}, too{ending} It fell, {wrong}."
    expect (passage, verdicts(passage) is [:disagrees, :adjusted, :disagrees]) == (passage, true)
  }
}

test "an adjusted mean or a squared epsilon isn't a correction" {
  other = each("adjusted means", "adjusted R² = .1", "ε² = .1", "one family")
  expect verdicts("With {other}, t(28) = 2.20, p = .11.") is [:disagrees]
}

fn rounded_dfs(passage: Str) -> List<Bool> {
  tests_in(passage).flat_map(reported => match reported.design {
    :t(df) | :chi_square(df) => [df.is_rounded]
    :f(effect, error) => [effect.is_rounded, error.is_rounded]
  })
}

test "each method rounds just the degrees of freedom that it estimates, wherever it's named" {
  results = "It rose, t(5) = 3, F(2, 9) = 3, χ²(2) = 3."
  expect rounded_dfs(results) == [false, false, false, false]
  for name in ["Welch", "Satterthwaite", "Kenward–Roger", "unequal variance", "unequal variances"] {
    expect rounded_dfs("{results} See {name}.") == [true, false, true, false]
  }

  for name in ["Greenhouse–Geisser", "Huynh-Feldt"] {
    expect rounded_dfs("See {name}. {results}") == [false, true, true, false]
  }
}

const corrected_forms: List<Text> = [
  "pbonf", "p_bonf", "pholm", "p_holm", "pTukey", "p_tukey", "Pcorr", "p_corr",
  "Bonferroni-adjusted p", "Bonferroni-corrected p", "Bonferroni–corrected P-value",
  "Bonferroni adjusted p",
]

// Each result's words, and whether it's a test.
fn pieces(passage: Str) -> List<(Text, Bool)> {
  find_results(passage).map(found => (Text(found.span.text_in(passage)), found.subject is :test(_)))
}

test "a corrected p-value is paired with its test, just where “padj” is" {
  layout = each(
    "t(28) = 2.20, NAME = .072",
    "t(28) = 2.20, d = 0.81 (NAME < .05)",
    "t(28) = 2.20, one-tailed NAME = .018",
    "t(28) = 2.20, NAME = .072, p = .036",
    "t(28) = 2.20, r = .31, NAME = .072",
    "F(2, 57) = 3.16; NAME = .15",
  )
  model = layout.replace("NAME", "padj")
  for name in corrected_forms {
    passage = layout.replace("NAME", name)
    expect pieces(passage)
      == pieces(model).map(((text, is_test)) => (text.replace("padj", name), is_test))
    expect (passage, verdicts(passage)) == (passage, verdicts(model))
  }

  for name in corrected_forms {
    expect verdicts("t(28) = 2.20, {name} = .072") is [:adjusted]
  }
}

test "a test that has a p-value keeps it, and the corrected one is listed apart" {
  joiner = each(", ", "; ", " (")
  for name in corrected_forms {
    passage = "It rose, t(28) = 2.20, p = .036{joiner}{name} = .109."
    expect find_results(passage).map(found => found.subject) is [:test(_), :unreadable(:lone_p)]
    expect (passage, verdicts(passage) is [:agrees(_)]) == (passage, true)
  }
}

test "a “pbonf” neither excuses another p-value nor takes its label" {
  expect verdicts("t(28) = 2.20, p = .003, pbonf = .009") is [:disagrees]
  expect verdicts("t(28) = 2.20, pbonf = .109, and t(28) = 2.20, p = .109")
    is [:adjusted, :disagrees]
  expect verdicts("t(28) = 2.20, p = .018 (one-tailed, pbonf = .054)") is [:agrees(_)]
}

test "Bonferroni’s name in prose still parts a statistic from a p-value" {
  words = each("Bonferroni-corrected tests gave", "Bonferroni")
  expect verdicts("F(2, 57) = 3.16, {words} p = .004") is [:no_p_value]
}

fn is_excused(words: Str) -> Bool {
  verdicts("With {words}, t(28) = 2.20, p = .11.") is [:adjusted]
}

const accented: List<Text> = ["Šídák", "Sidák", "Sídak", "Scheffé"]

test "a correction is recognized wherever pasting has broken it, and however its letters are set" {
  gap = each("", "\u{ad}", "\u{ad}\n", "-\n", "‐\r\n", "- ")
  for name in corrections + other_wordings + accented + ["adjusted for three comparisons"] {
    for form in [name, unicode.nfd(name), name.replace("ff", "ﬀ").replace("st", "ﬆ")] {
      for (at, c) in unicode.char_indices(form) {
        if not unicode.is_lower(c)
            or not form[..at].chars.last().map(unicode.is_letter) is some(true) {
          continue
        }

        pasted = "{form[..at]}{gap}{form[at..]}"
        expect (pasted, is_excused(pasted)) == (pasted, true)
      }
    }
  }
}

test "being adjusted excuses a test if it's for comparisons or sphericity, and not for a covariate" {
  verb = each("adjusted", "adjusting", "Adjusted")
  for count in [
    "",
    "three ",
    "12 ",
    "the number of ",
    "all six pairwise ",
    "age and two post-hoc ",
  ] {
    for noun in ["comparisons", "tests", "contrasts"] {
      expect (count, noun, is_excused("{verb} for {count}{noun}")) == (count, noun, true)
    }
  }

  for method in ["GG-", "G–G ", "HF-", "sphericity-"] { expect is_excused("{method}adjusted F") }
  expect is_excused("{verb} for non-sphericity")
  for covariate in [
    "age", "age, tests", "age in all tests", "social comparisons", "two test scores",
  ] {
    expect (covariate, is_excused("{verb} for {covariate}")) == (covariate, false)
  }
}

test "an ε excuses a test in any form of the letter, with or without its owner, but not squared" {
  for letter in ["ε", "ϵ", "𝜀", "𝜖", "ɛ", "epsilon"] {
    for owner in ["", "GG", "_GG", " GG", "HF", "_HF"] {
      expect (letter, owner, is_excused("{letter}{owner} = .70")) == (letter, owner, true)
    }

    expect not is_excused("{letter}² = .10")
  }
}

const own_figures: List<Text> = [
  ", d = 0.40",
  "; Cohen’s d = −0.40",
  " (d = 0.40)",
  ", Hedges’ g = 0.40 ± 0.10",
  ", r = .38",
  ", η²p = .15",
  ", partial eta squared = .15",
  ", R² = .15",
  ", BF10 = 2.1",
  ", 95% CI [0.1, 0.9]",
  ", 95% CI [0.1, ∞)",
  ", 95% CI: −0.9, −0.1",
  ", 90% confidence interval, 0.1 to 0.9",
  " with d = 0.40 [0.1, 0.9]",
  ", mean difference = 0.40",
  ", Cohen’s f = 0.42",
  ", f² = .15",
  ", d_z = 0.40",
  ", 95% CI for d [0.1, 0.9]",
]

// FIGURES stands for any number of those.
const placings: List<Text> = [
  ", TESTFIGURES, LABEL",
  ", TESTFIGURES (LABEL)",
  " (TESTFIGURES; LABEL test)",
  " (TESTFIGURES), LABEL",
  " [TEST]FIGURES (LABEL)",
  ", LABEL TESTFIGURES",
  " in a LABEL TESTFIGURES",
  " (LABEL, TESTFIGURES)",
  " (LABEL; TESTFIGURES)",
  " (LABEL), TESTFIGURES",
]

test "a label counts as it does directly after the p-value, wherever it stands by its test" (
  picks: List<u8>,
) {
  figures = picks.map(pick => own_figures[pick % own_figures.size]).join("")
  label = sim.one_of(one_tailed + two_tailed)
  general = sim.one_of(["", "Some tests were one-tailed. "])
  for placing in placings {
    result = placing.replace("TEST", halved).replace("FIGURES", figures).replace("LABEL", label)
    passage = "{general}It rose{result}. It fell, {halved}."
    model = "{general}It rose, {halved}, {label}. It fell, {halved}."
    expect (passage, sides(passage)) == (passage, sides(model))
  }
}

test "a label that may be about something else doesn't hold a test to one tail" {
  form = each(
    "t(28) = 2.20, p = P (.018, one-tailed)",
    "t(28) = 2.20, p = P, d = 0.40 (.018 one-tailed)",
    "t(28) = 2.20, p = P, 95% CI (one-sided) [0.1, ∞)",
    "t(28) = 2.20, p = P, d = 0.40, one-sided 95% CI [0.1, ∞)",
    "t(28) = 2.20, p = P; z = 1.80, one-tailed",
    "t(28) = 2.20, p = P, as did speed, one-tailed",
    "z = 1.80, p = .04, one-tailed, t(28) = 2.20, p = P",
    "t(28) = 2.20, p = P, r = .38 (one-tailed, p = .02)",
    "z = 1.80, p = .04, one-tailed\nt(28) = 2.20, p = P",
    "Other tests were one-tailed, t(28) = 2.20, p = P",
  )
  expect passes(form) == [true, true]
}

test "a label between two tests, or after another label, isn't shared out wrongly" {
  expect sides("{halved}, d = 0.40, one-tailed, {halved}") == [Sidedness.one, :either]
  expect sides("{halved}, d = 0.40, one-tailed {halved}") == [Sidedness.either, :one]
  expect sides("{halved} (two-tailed), 95% CI [0.1, ∞) (one-sided)") == [Sidedness.two]
  expect sides("t(28) = 2.20, p = .036, dav = 0.40 (one-tailed, p = .018)") == [Sidedness.two]
}
