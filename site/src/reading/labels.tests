import sim
import ../helpers { statuses_in, tests_in, verdicts }
import ../review { Status }
import ../rules/distributions { Distribution }
import ../rules/verdict { Sidedness }

fn sides(passage: Str) -> List<Sidedness> { tests_in(passage).map(reported => reported.sidedness) }

const halved = "t(28) = 2.20, p = .018"

test "a one-tailed label belongs to its own test" {
  expect sides("It rose, {halved} (one-tailed). It fell, {halved}.") == [Sidedness.one, :two]
  expect sides("It rose, t(28) = 2.20, one-sided p = .018.") == [Sidedness.one]
  expect sides("It rose, {halved}, and fell, {halved}, 1-tailed.") == [Sidedness.either, :one]
}

test "a test that adds a one-tailed p-value is two-tailed, unless there's a general remark" {
  both = "t(28) = 2.20, p = .036 (one-tailed p = .018)"
  expect sides("It rose, {both}, and fell, {both}.") == [Sidedness.two, :two]
  expect sides("It rose, {both}, and fell, {halved}.") == [Sidedness.two, :either]
  expect sides("Planned tests were one-tailed. It rose, {both}.") == [Sidedness.either]
}

test "a general remark lets any test be one-tailed" {
  expect sides("It rose, {halved}. Planned tests were one-tailed.") == [Sidedness.either]
  expect sides("It rose, {halved}, with significance set at one-tailed p < .05. It fell, {halved}.")
    == [Sidedness.either, :either]
  expect sides("It rose in one group, {halved}, two-tailed and non-directional.") == [Sidedness.two]
}

test "a label that follows a t test's p-value makes it one-tailed" {
  expect statuses_in("Recall rose, t(28) = 2.20, p = .036 (one-tailed).") == [Status.flagged]
  expect statuses_in("Recall rose, t(28) = 2.20, p = .018 (one-tailed).") == [Status.consistent]
}

test "a remark about other tests isn't the label of the test before it" {
  passage = "It rose, t(28) = 2.20, p = .036; one-tailed tests were used for the rest."
  expect statuses_in(passage) == [Status.consistent]
}

test "a test that's labelled two-tailed can't pass as one-tailed" {
  passage = "Planned tests were one-tailed. It rose, t(28) = 2.20, p = .018, two-tailed."
  expect statuses_in(passage) == [Status.flagged]
}

test "a one-tailed label may name its tail, or have lost its hyphen" {
  label = each("right-tailed", "single-tailed", "onetailed")
  expect statuses_in("It rose, t(28) = 2.20, p = .018 ({label}).") == [Status.consistent]
}

// Ways of giving a test's p-values. ONE stands for the one-tailed value, and TWO for the
// two-tailed.
const layouts: List<Text> = [
  "LABEL p = ONE",
  "p = ONE (LABEL)",
  "p = ONE (LABEL p-value)",
  "p = ONE, LABEL test",
  "p = ONE, LABEL, p = TWO, two-tailed",
  "p = ONE (LABEL), p = TWO (two-tailed)",
  "p = ONE (LABEL; p = TWO two-tailed)",
  "p = ONE, LABEL (p = TWO two-tailed)",
  "LABEL p = ONE (two-tailed p = TWO)",
  "two-tailed p = TWO, LABEL p = ONE",
  "p = TWO (LABEL p = ONE)",
  "p = TWO; LABEL\nP ≤ ONE",
  "p = TWO [LABEL p-value = ONE]",
  "p = TWO (LABEL p value of ONE)",
  "p = TWO (LABEL: p = ONE)",
  "p = TWO (LABEL, p = ONE)",
  "p = TWO (LABEL test, p = ONE)",
  "p = TWO, d = 0.81 (LABEL p = ONE)",
]

// The effect is in the predicted direction, and big enough that the two p-values print differently.
type Hundredths = Int where 100 <= it <= 350
type SmallDf = Int where 1 <= it <= 500

test "a test passes if each p-value is what its label says, and is flagged if they're swapped" (
  df: SmallDf,
  hundredths: Hundredths,
) {
  size = F64(hundredths) / 100.0
  p = Distribution.t(F64(df)).p_value(size)
  (one, two) = ((p / 2.0).to_fixed(5), p.to_fixed(5))
  label = sim.one_of(["one-tailed", "one-sided", "One tailed", "1-tailed", "one‐tail"])
  for layout in layouts {
    form = "It rose, t({df}) = {size.to_fixed(2)}, {layout.replace("LABEL", label)}."
    honest = form.replace("ONE", one).replace("TWO", two)
    swapped = form.replace("ONE", two).replace("TWO", one)
    unlabelled = "It fell, t({df}) = {size.to_fixed(2)}, p = {one}."
    passage = "{honest} {swapped} {unlabelled}"
    expect verdicts(passage) is [:agrees(_), :disagrees, :disagrees]
  }
}

const one_tailed: List<Text> = [
  "one-tailed", "1-sided", "onetailed", "onesided", "one—tailed", "single-tailed", "right-tailed",
  "left-tailed", "upper-tailed", "lower tailed",
]

const two_tailed: List<Text> = ["two-tailed", "2-tailed", "Two sided", "twotailed", "twosided"]

const labelled: List<Text> = [
  "p = P (LABEL)", "p = P, LABEL", "p = P; LABEL", "LABEL p = P", "p = P (LABEL t-test)",
  "p = P, LABEL Welch’s t test, d = 0.81", "p = P, LABEL and it stayed there",
]

// Whether each of t(28) = 2.20's p-values passes, the one-tailed and then the two-tailed.
fn passes(form: Str) -> List<Bool> {
  [".018", ".036"].map(p => verdicts(form.replace("= P", "= {p}"))[0] is :agrees(_))
}

test "a test's own label settles its tails, whatever is said of other tests" {
  elsewhere = each(
    ".",
    ". Planned tests were one-tailed.",
    ". Other tests were two-tailed.",
    ", and fell, t(9) = 2.26, p = .025 (one-tailed).",
  )
  for layout in labelled {
    for label in one_tailed + two_tailed {
      form = "It rose, t(28) = 2.20, {layout.replace("LABEL", label)}{elsewhere}"
      expect (form, passes(form)) == (form, [one_tailed.has(label), two_tailed.has(label)])
    }
  }
}

test "words that go on to something else don't hold the test before them to one tail" {
  rest = each(" tests were used for the rest", " t(9) = 2.26, p = .025", " 95% CI [0.1, ∞]")
  for joiner in [", ", "; ", " ("] {
    for label in one_tailed {
      form = "It rose, t(28) = 2.20, p = P{joiner}{label}{rest}."
      expect (form, passes(form)) == (form, [true, true])
    }
  }

  expect passes("t(28) = 2.20, p = P; one-tailed t-test, t(9) = 2.26, p = .025") == [true, true]
}

test "a label that introduces a bare number isn't the label of the p-value before it" {
  (joiner, link) = (each(" (", ", ", "; "), each(" ", ": ", " = ", " < ", ", "))
  for (own, other) in [(".018", "two-tailed{link}.036"), (".036", "one-tailed{link}.018")] {
    passage = "Planned tests were one-tailed. It rose, t(28) = 2.20, p = {own}{joiner}{other}."
    expect (passage, verdicts(passage) is [:agrees(_)]) == (passage, true)
  }
}

test "a label holds its test across an effect size or a bracket, or from before the statistic" {
  general = "Some tests were one-tailed. Recall rose"
  for result in [
    ", t(28) = 2.20, p = .018, d = 0.40, two-tailed.",
    " (t(28) = 2.20, p = .018), two-tailed.",
    ", two-tailed t(28) = 2.20, p = .018.",
  ] {
    expect statuses_in("{general}{result}") == [Status.flagged]
  }

  expect statuses_in("{general}, t(28) = 2.20, p = .018.") == [Status.consistent]
  after_d = "Recall rose, t(28) = 2.20, p = .036, d = 0.40, one-tailed."
  expect statuses_in(after_d) == [Status.flagged]
  expect statuses_in(after_d.replace(".036", ".018")) == [Status.consistent]
}

const own_figures: List<Text> = [
  ", d = 0.40",
  "; Cohen’s d = −0.40",
  " (d = 0.40)",
  ", Hedges’ g = 0.40 ± 0.10",
  ", r = .38",
  ", η²p = .15",
  ", partial eta squared = .15",
  ", R² = .15",
  ", BF10 = 2.1",
  ", 95% CI [0.1, 0.9]",
  ", 95% CI [0.1, ∞)",
  ", 95% CI: −0.9, −0.1",
  ", 90% confidence interval, 0.1 to 0.9",
  " with d = 0.40 [0.1, 0.9]",
  ", mean difference = 0.40",
  ", Cohen’s f = 0.42",
  ", f² = .15",
  ", d_z = 0.40",
  ", 95% CI for d [0.1, 0.9]",
]

// FIGURES stands for any number of those.
const placings: List<Text> = [
  ", TESTFIGURES, LABEL",
  ", TESTFIGURES (LABEL)",
  " (TESTFIGURES; LABEL test)",
  " (TESTFIGURES), LABEL",
  " [TEST]FIGURES (LABEL)",
  ", LABEL TESTFIGURES",
  " in a LABEL TESTFIGURES",
  " (LABEL, TESTFIGURES)",
  " (LABEL; TESTFIGURES)",
  " (LABEL), TESTFIGURES",
]

test "a label counts as it does directly after the p-value, wherever it stands by its test" (
  picks: List<u8>,
) {
  figures = picks.map(pick => own_figures[pick % own_figures.size]).join("")
  label = sim.one_of(one_tailed + two_tailed)
  general = sim.one_of(["", "Some tests were one-tailed. "])
  for placing in placings {
    result = placing.replace("TEST", halved).replace("FIGURES", figures).replace("LABEL", label)
    passage = "{general}It rose{result}. It fell, {halved}."
    model = "{general}It rose, {halved}, {label}. It fell, {halved}."
    expect (passage, sides(passage)) == (passage, sides(model))
  }
}

test "a label that may be about something else doesn't hold a test to one tail" {
  form = each(
    "t(28) = 2.20, p = P (.018, one-tailed)",
    "t(28) = 2.20, p = P, d = 0.40 (.018 one-tailed)",
    "t(28) = 2.20, p = P, 95% CI (one-sided) [0.1, ∞)",
    "t(28) = 2.20, p = P, d = 0.40, one-sided 95% CI [0.1, ∞)",
    "t(28) = 2.20, p = P; z = 1.80, one-tailed",
    "t(28) = 2.20, p = P, as did speed, one-tailed",
    "z = 1.80, p = .04, one-tailed, t(28) = 2.20, p = P",
    "t(28) = 2.20, p = P, r = .38 (one-tailed, p = .02)",
    "z = 1.80, p = .04, one-tailed\nt(28) = 2.20, p = P",
    "Other tests were one-tailed, t(28) = 2.20, p = P",
  )
  expect passes(form) == [true, true]
}

test "a label between two tests, or after another label, isn't shared out wrongly" {
  expect sides("{halved}, d = 0.40, one-tailed, {halved}") == [Sidedness.one, :either]
  expect sides("{halved}, d = 0.40, one-tailed {halved}") == [Sidedness.either, :one]
  expect sides("{halved} (two-tailed), 95% CI [0.1, ∞) (one-sided)") == [Sidedness.two]
  expect sides("t(28) = 2.20, p = .036, dav = 0.40 (one-tailed, p = .018)") == [Sidedness.two]
}
