import sim
import ../helpers { averages_in }
import ./passage { find_results }

test "an average is read in each of its usual forms" {
  passage = each(
    "(M = 3.47, SD = 1.20)",
    "M1=3.47",
    "x̄ = 3.47",
    "M (SD) = 3.47 (1.20)",
    "The mean (SD) score was 3.47 (1.20)",
    "mean score 3.47",
    "Mage = 3.47 years, SD = 1",
    "Mcontrol = 3.47, SD = 1.20",
    "M control = 3.47",
    "(mean = 3.47)",
    "(mean 3.47)",
    "The mean rating in the first group was 3.47.",
    "Ratings averaged 3.47.",
    "It was rated 3.47 (SD = 1.20).",
    "It was 3.47 ± 1.20.",
  )
  expect averages_in(passage) == ["3.47"]
}

test "an average is found whatever it's the average of" {
  passage = each(
    "The mean self-esteem score was 3.47.",
    "The mean rating on a 7-point scale was 3.47.",
    "The mean rating in Study 1 was 3.47.",
    "(mean [SD], 3.47 [1.20])",
    "(Mcats = 3.47)",
    "It was 3.47 +/- 1.20.",
  )
  expect averages_in(passage) == ["3.47"]
}

test "an average's name, its description and its spread may each be worded in any way" {
  name = each("The mean", "The average", "The mean (SD)", "The mean (± SD)", "The mean ± SD")
  measures = ["rating", "self-esteem score", "PHQ-9 score", "children’s rating", "IQ"]
  groups = [
    "", " in Study 1", " on a 7-point scale", " of the 28 raters", " for a low-dose group",
    " (out of 7)", " on the 1–7 scale",
  ]
  for measure in measures {
    for group in groups {
      for link in [" was ", " = ", ": "] {
        passage = "{name} {measure}{group}{link}3.47."
        expect (passage, averages_in(passage).map(text => text.first_bytes(4)) == ["3.47"])
          == (passage, true)
      }
    }
  }
}

test "a symbol or a spread marks an average, however it's set" {
  opening =
    each("M = ", "Mcats = ", "MCats = ", "M_cats = ", "mean, ", "mean [SD], ", "mean (± SD) ")
  for spread in ["", ", SD = 1.20", "; SD, 1.20", " [1.20]", " +/- 1.20"] {
    expect averages_in("({opening}3.47{spread})") == ["3.47"]
  }

  expect averages_in("It was 3.47{each(" ± ", "±", " +/- ", "+/-", " +/− ")}1.20.") == ["3.47"]
}

test "a description doesn't run on to a number that's something else" {
  passage = each(
    "The mean of 12 items and its SD was 1.20",
    "The mean within-person r was .31",
    "(Minimum = 1.00, Maximum = 7.00, MSerror = 1.20)",
    "(the mean of 12 items) and its alpha was .85",
    "d = 0.81 +/- 0.20",
  )
  expect averages_in(passage).is_empty()
}

test "an average keeps its sign and its places" {
  :average(average) = find_results("M = −0.50")[0].subject else panic("not an average")
  expect average.mean == Mean { units: -50, places: 2 }
}

test "a dash that joins or punctuates doesn't make a negative average" {
  start = each(
    "Scores spanned 1.50–",
    "Scores spanned 1.50−",
    "Scores spanned 1.50 – ",
    "Scores spanned 1.50 − ",
    "Scores spanned 1.50 (low)–",
    "At post-",
    "Scores were high – ",
    "Scores were high--",
    "Scores were\n- ",
  )
  expect averages_in("{start}4.50 (SD = 1.20).") == ["4.50"]
}

expect averages_in("Ms = 3.47 vs. 4.12") == ["3.47", "4.12"]
expect averages_in("The means were 3.47 and 4.12.") == ["3.47", "4.12"]

test "a list of averages ends where their standard deviations begin" {
  expect averages_in("Ms = 3.47, 4.12, 4.53, and 5.01, SDs = 1.10, 1.20, 1.25, and 1.30")
    == ["3.47", "4.12", "4.53", "5.01"]
  expect averages_in("Means and SDs were 3.47, 4.12, and 5.01, and 1.10, 1.20, and 1.30.")
    == ["3.47", "4.12", "5.01"]
}

expect averages_in("M = 3,47; M = 45.2%; M = 3.1415926")
  == ["unclear_number", "percentage", "too_many_digits"]

expect averages_in("M = 3.4e2") == ["too_many_digits"]

// Averages in hundredths.
type Hundredths = Int where -900 <= it <= 900

fn written(units: Hundredths) -> Text { (F64(units) / 100.0).to_fixed(2).replace("-", "−") }

// Each has its last average where the # is.
const settings: List<Text> = [
  "M = #", "M (SD) = # (1.20)", "Mage = #, SD = 1.20", "(mean #)", "Mean score: #",
  "The mean rating was #.", "Ratings averaged\n#.", "They rated it # (SD = 1.20).", "# ± 1.20",
  "Cats (# ± 1.20)", "It was low—# (SD = 1.20)", "Ms = 0.35 vs. #", "Ms = −0.45, 0.35, and #",
  "They spanned −9.50–# (SD = 1.20)",
]

test "an average is underlined and read as it was printed, wherever it stands" (units: Hundredths) {
  sign = if units < 0 { sim.one_of(["−", "-", "–", "‒", "− "]) } else { sim.one_of(["", "+"]) }
  printed = "{sign}{written(units.abs())}"
  for setting in settings {
    passage = setting.replace("#", printed)
    found = find_results(passage).last() else panic("nothing was found in {passage}")
    :average(average) = found.subject else panic("no average was found in {passage}")
    expect found.span.text_in(passage).ends_with(printed)
    expect average.mean == Mean { units, places: 2 }
    expect average.text.trim_prefix("+") == written(units)
  }
}

type Listed = List<Hundredths> where it.size >= 2

const list_openings: List<Text> = [
  "Means were ",
  "Ms = ",
  "The mean ratings were ",
  "Scores averaged ",
]

// What comes between two items, and what comes before the last.
const joiners: List<(Text, Text)> = [
  (", ", ", and "), (", ", " and "), (", ", ", "), (",\n", ", or "), (", ", ", & "),
  ("; ", "; and "), ("; ", "; "), (" vs. ", " vs. "), (" and ", " and "),
]

// What's said of each item.
const details: List<Text> = [
  "",
  " (1.20)",
  " (SD = 1.20)",
  " ± 1.20",
  " +/- 1.20",
  " +/-1.20",
  ", SD = 1.20",
  " (95% CI [1.10, 1.30])",
  " points",
  " for the low-dose group",
  " (1.20) at Time 2",
]

const endings: List<Text> = [
  "",
  ".",
  ", respectively.",
  " on the seven-point scale.",
  ", SDs = 1.10, 1.20, and 1.30.",
  " (SDs = 1.10, 1.20, and 1.30).",
  ", and SDs were 1.10, 1.20, and 1.30.",
  " with standard deviations of 1.10, 1.20, and 1.30.",
  "; SDs 1.10, 1.20, and 1.30.",
]

fn written_as_list(items: [Text]) -> Text {
  (between, before_last) = sim.one_of(joiners)
  "{items[..items.size - 1].join(between)}{before_last}{items[items.size - 1]}"
}

test "a list gives all of its averages, and no other number" (listed: Listed) {
  printed = listed.map(written)
  for detail in details {
    list = written_as_list(printed.map(number => "{number}{detail}"))
    expect averages_in("{sim.one_of(list_openings)}{list}{sim.one_of(endings)}") == printed
  }

  // Only its end shows that this one is a list of averages.
  expect averages_in("Ratings were {written_as_list(printed)} (SD = 1.20).") == printed
}

test "an item that's whole, or can't be checked, doesn't hide the others" (listed: Listed) {
  (odd, reading) = sim.one_of([
    ("4", "4"), ("4.1234567", "too_many_digits"), ("4.1O", "unclear_number"),
    ("41.2%", "percentage"),
  ])
  var printed = listed.map(written), expected = copy printed
  at = Sim.below(listed.size)
  printed[at] = odd
  expected[at] = reading
  expect averages_in("Ms = {written_as_list(printed)}.") == expected
}

test "a number that begins something else doesn't continue a list" {
  rest = each(
    ", and 52.5% were women",
    "; 52.5% were women",
    " (SD = 1.20), and 12 (40%) were women",
    " years, and 52.5% in the control group were women",
    ", and 2.5 hours later it had fallen",
    " and 12 with depression left",
    ", 95% CI [3.10, 3.84]",
    ", 1 = low",
    ", 1–7",
    ", 2 SDs above the norm",
    " in Studies 1, 2, and 3",
    " at 1, 2.5, and 4.5 months",
    " with standard deviations, 1.10 and 1.20",
    " with standard errors, 0.10 and 0.20",
    ", SD = 1.10 and 1.20",
  )
  expect averages_in("The mean was 3.47{rest}.") == ["3.47"]
}

test "a number that ends something else doesn't begin a list" {
  start = each(
    "SD = 1.10",
    "A standard deviation of 1.10",
    "With a median of 3.00",
    "α = .85",
    "On 1.0–7.0",
    "From 1.0 to 7.0",
  )
  expect averages_in("{start}, 3.47 (SD = 1.20).") == ["3.47"]
}

test "a list may begin with a whole number, or after a comma" {
  expect averages_in("{each("Means", "Ratings")} were 4, 4.12, and 5.01 (SD = 1.20).")
    == ["4", "4.12", "5.01"]
  expect averages_in("Ratings were, in turn, 3.47 and 4.12 (SD = 1.20).") == ["3.47", "4.12"]
  expect averages_in("In Study 2, 3.47 (SD = 1.20).") == ["3.47"]
}

test "a list may be very long" {
  expect averages_in("Ms = {"3.47, ".repeat(2_000)}and 5.01 seconds.").size == 2_001
}

expect averages_in("M = M = 3.48") == ["unclear_number", "3.48"]
