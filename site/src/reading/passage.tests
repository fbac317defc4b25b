import sim
import ../helpers { statuses_in }
import ../review { Status }
import ../rules/verdict { Test }

// What was read, in a plain form that's easy to compare.
fn readings(passage: Str) -> List<Text> {
  find_results(passage).map(found => match found.subject {
    :test(result) => describe(result)
    :average(average) => "M {average.text}"
    :unreadable(obstacle) => "{obstacle.name}: {found.span.text_in(passage)}"
  })
}

fn describe(reported: Test) -> Text {
  design = match reported.design {
    :t(df) => "t {df.number.text}"
    :f(effect, error) => "F {effect.number.text} {error.number.text}"
    :chi_square(df) => "chi {df.number.text}"
  }

  "{design} {reported.statistic.written()} p {reported.p?.written() else "missing"}"
}

test "a t test is read in each of its usual forms" {
  passage = each(
    "It rose, t(28) = 2.20, p = .036.",
    "(t(28)=2.20,p=.036)",
    "t = 2.20, d.f. = 28, P = .036",
    "t (28) = 2.20; P = .036",
    "t28 = 2.20 (p = .036)",
    "t = 2.20, df = 28, p-value = .036",
    "t = 2.20 (df = 28), p = .036",
    "t(df = 28) =\n2.20, p\n= .036\n114 The next line",
    "t(28) = 2.20, Cohen’s d = 0.81, 95% CI [−0.05, 1.55], p = .036",
    "t(28) = 2.20, 95% CI −0.05, +1.55, p = .036",
    "t(28) = 2.20, d = −0.81, −1.55 to −0.05, p = .036",
    "t(28) = 2.20, p = .036, 95% CI [0.1, 0.9]",
    "t(28) = 2.20, p = .036, −0.9 to −0.1",
    "t(28) ¼ 2.20, p ¼ .036*",
  )
  expect readings(passage) == ["t 28 = 2.20 p = .036"]
}

test "an F test is read in each of its usual forms" {
  passage = each(
    "F(2, 57) = 3.16, p < .05",
    "F(2,57) = 3.16, p = < .05",
    "F2,57 = 3.16, p < .05",
    "F(2, 57) = 3.16, R² = .10, p < .05",
    "F1[2, 57] = 3.16, p < .05",
    "F(2, 57) = 3.16, MSE = 1.2, η2p = .10, p < .05",
    "F(2, 57) = 3.16, ηp² = .10, p < .05",
    "F(2, 57) = 3.16, p < .05, η² p = .10",
  )
  expect readings(passage) == ["F 2 57 = 3.16 p < .05"]
}

const change_names: List<Text> = [
  "ΔF", "∆F", "Δ F", "Δ𝐹", "FΔ", "Fchange", "FChange", "F change", "F-change", "F–change",
  "F_change",
]

// Degrees of freedom that are missing or unusable are drawn too.
test "a change in F is read just as a plain F is, with its whole name" (
  effect: u8,
  error: u16,
  size: u16,
) {
  (df, statistic) = ("{effect}, {error}", (F64(size) / 100.0).to_fixed(2))
  numbers = sim.one_of([
    "({df}) = {statistic}", " [{df}] < {statistic}", "{effect},{error} = {statistic}",
    " = {statistic}, df = {df}", " = {statistic}",
  ])
  rest = "{numbers}{sim.one_of([", p = .002", ", R² = .10, p < .05", ""])}"
  for name in change_names {
    passage = "It fit better, ΔR² = .04, {name}{rest}."
    results = find_results(passage)
    expect results.map(found => Text(found.span.text_in(passage))) == ["{name}{rest}"]
    expect results[0].subject == find_results("F{rest}")[0].subject
  }
}

test "a change in R² may stand before the p-value of a change in F, but not of a model's own F" {
  rest = "(1, 97) = 4.10, {each("ΔR²", "Δ R2", "R²change", "R2-change")} = .04, p = .046"
  expect readings("ΔF{rest}") == ["F 1 97 = 4.10 p = .046"]
  expect readings("F{rest}") == ["F 1 97 = 4.10 p missing", "lone_p: p = .046"]
}

test "a chi-square test is read in each of its usual forms" {
  name = each(
    "χ2(1)",
    "χ²(1, N = 1,234)",
    "X2 (1, n=90)",
    "chi-square(1)",
    "χ^2(1, 90)",
    "Chi2(1)",
    "χ(1)",
  )
  expect readings("{name} = 1,004.1, p < 2.2e-16") == ["chi 1 = 1,004.1 p < 2.2e−16"]
  expect readings("X-squared = 4.1, df = 1, p-value = 0.04") == ["chi 1 = 4.1 p = 0.04"]
}

test "a p-value isn't given to a statistic that it may not belong to" {
  passage = each(
    "t(28) = 2.20, but age mattered, p = .2",
    "t(28) = 2.20. P = .2",
    "(t(28) = 2.20), (p = .2)",
    "t(28) = 2.20. p = .2",
    "t(28) = 2.20, {"d = 0.81, ".repeat(12)}p = .2",
  )
  expect readings(passage).map(text => text.lower_ascii())
    == ["t 28 = 2.20 p missing", "lone_p: p = .2"]
  expect readings("t(28) = 2.20; r = .4, p = .01")
    == ["t 28 = 2.20 p missing", "other_test: r = .4, p = .01"]
  expect readings("t(28) = 2.20 and t(30) = 3.1, p = .036 and .004")
    == ["t 28 = 2.20 p missing", "unclear_number: t(30) = 3.1, p = .036"]
  expect readings("t(28) = 2.20{each(" and 3.10", " and −3.10", ", −3.10")}, p = .004")[0]
    == "t 28 = 2.20 p missing"
  expect readings("F(1, 28) < 1; b = .3, p = .01")[0] == "F 1 28 < 1 p missing"
  expect readings("F(1, 28) < 1, ns") == ["F 1 28 < 1 p missing"]
}

test "a damaged number is never read as a shorter one" {
  passage = each(
    "t(28) = 2.1O, p = .04",
    "t(28) = 2,20, p = 0,036",
    "t(28) = 2. 20, p = .036",
    "t(28) 2.20, p = .036",
    "χ2(1) = 1 234.5, p < .001",
    "t(28) = 9.1, p < 10-5",
    "t(28) = 9.1, p = 7.5 × 1010",
    "t(28) = 9.1, p < 10^-5",
    "t(28) = 2.20, p = .03–.05",
    "t(28) = 2.20, p = .03\n–.05",
    "t(28) =\n114\n2.20, p = .036",
  )
  expect readings(passage) == ["unclear_number: {passage}"]
}

test "doubtful degrees of freedom aren't guessed at" {
  passage = "{each("F(2)", "t(1, 28)", "t(0)", "t(1,234)", "F(1,1,234)", "t(2B)", "t(??)", "t(99999999999)")} = 2.2, p = .03"
  expect readings(passage) == ["unclear_df: {passage}"]
}

test "other results are listed with the reason that they can't be checked" {
  expect readings("t = 2.20, p = .036") == ["no_df: t = 2.20, p = .036"]
  expect readings("F(1, 9) = −3.2, p = .1") == ["negative: F(1, 9) = −3.2, p = .1"]
  expect readings("all Fs < 1.2, ps > .28") == ["several_tests: Fs < 1.2, ps > .28"]
  expect readings("r(58) = .31 and z = 2.1, p = .04")
    == ["other_test: r(58) = .31", "other_test: z = 2.1, p = .04"]
}

test "a p-value for several tests, or one that's a percentage, isn't checked" {
  expect readings("t(28) = 2.20, p-values < .01") == ["several_tests: t(28) = 2.20, p-values < .01"]
  expect readings("t(28) = 2.20, p < 5%") == ["unclear_number: t(28) = 2.20, p < 5"]
}

test "each other kind of test is listed, and keeps its p-value from the test before it" {
  for name in ["B", "beta", "H", "OR", "Q", "r", "rho", "rs", "tau", "U", "W", "z", "β", "ρ", "τ"] {
    expect readings("t(28) = 2.20; {name} = 3, p = .2")
      == ["t 28 = 2.20 p missing", "other_test: {name} = 3, p = .2"]
  }
}

test "ordinary prose has no results" {
  expect readings("").is_empty()
  expect readings("The F change was small, and so was ΔF (see Table 2).").is_empty()
  expect readings("At T1 = 3.2 and t2 = 4, F1 = .87 (see p. 12), but most don’t (14).").is_empty()
}

test "a pasted table of whole-number ratings doesn't hold up the results" {
  passage = "t(28) = 2.20, p = .036\n\n{"4\t7\t2\t5\t1\n".repeat(20_000)}"
  expect readings(passage) == ["t 28 = 2.20 p = .036"]
}

const repeats: List<Text> = ["1 ", "1.5 ", "1-", "were ", "mean ", ", ", "(", "t = "]

// Each of these takes a fraction of a second. If the reader went back over the sentence from
// each of its words, one alone would outlast the test's time limit.
test "one enormous sentence is read to its end in good time, whatever it repeats" {
  first = repeats[each(0..repeats.size)]
  for second in repeats {
    passage = "{"{first}{second}".repeat(25_000)}; t(28) = 2.20, p = .036"
    expect find_results(passage).last()?.span.end == passage.size
  }
}

type SmallDf = Int where 1 <= it <= 40

test "a chi-square's sample size is never taken for its degrees of freedom" (
  df: SmallDf,
  more_people: u16,
) {
  people = df + 1 + more_people
  for inside in ["{df}, {people}", "{df}, N = {people}"] {
    expect readings("χ²({inside}) = 7.52") == ["chi {df} = 7.52 p missing"]
  }

  expect readings("χ²({people}, {df}) = 7.52") == ["unclear_df: χ²({people}, {df}) = 7.52"]
}

test "an interval's level isn't taken for degrees of freedom" {
  rest = ", 95% CI [0.1, 0.9], p = .036"
  expect readings("t = 2.20, df = 28{rest}") == ["t 28 = 2.20 p = .036"]
  expect readings("χ² = 149.2, df = 120{rest}") == ["chi 120 = 149.2 p = .036"]
  expect readings("F = 3.53, df = 2{rest}") == ["unclear_df: F = 3.53, df = 2{rest}"]
}

test "a letter is read as a t or an F unless it's squared, or is the T of another method" {
  for letter in ["t", "T", "F"] {
    for script in ["", "1", "2", "₂", "²"] {
      for method in ["Student’s", "Wilcoxon’s", "Hotelling’s"] {
        df = if letter == "F" { "1, 28" } else { "28" }
        result = "{letter}{script}({df}) = 4.84, p = .036"
        is_other = script == "²" or (letter == "T" and method != "Student’s")
        read = readings("By {method} test it rose, {result}.")
        expect (result, read.size, read[0] == "other_test: {result}") == (result, 1, is_other)
      }
    }
  }
}

test "a result isn't recomputed as a test that it only looks like" {
  passage = each(
    "A Wilcoxon test showed a rise, T(20) = 52, p = .048.",
    "t²(28) = 4.84, p = .036",
    "χ2(84, 2) = 7.52, p = .023",
  )
  expect statuses_in(passage) == [Status.unchecked]
}
