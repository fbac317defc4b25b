import test_tabs { css }
import ../answers { Notes }
import ../helpers { averages_in, statuses_in }
import ../identities { results_in }
import ../review { Status }
import ../steps {
  all_whole, listed_queries, offer, open_with, press_for, statuses, type_for, why_left,
}

// UNIT stands for a unit, which is the average's wherever it's put.
const percentages: List<Text> = [
  "45.51UNIT", "45.51 ± 3.20UNIT", "45.51UNIT ± 3.20UNIT", "45.51 +/- 3.20UNIT", "45.51 (3.20)UNIT",
  "45.51 (SD = 3.20UNIT)", "45.51 (SD 3.20)UNIT", "45.51, SD = 3.20UNIT", "45.51; SE = 3.20UNIT",
  "45.51 (± 3.20UNIT)",
]

test "a percentage is one wherever its sign stands, and however that's spelled" {
  unit = each("%", " %", " percent", " per cent", " Percent", " percentage points")
  for opening in ["M = ", "The mean was ", "Accuracy averaged "] {
    for form in percentages {
      passage = "{opening}{form.replace("UNIT", unit)} (n = 20)."
      expect (passage, averages_in(passage)) == (passage, ["percentage"])
    }
  }
}

test "another figure's percent sign doesn't make an average a percentage" {
  rest = each(
    " (95% CI [3.10, 3.84])",
    " (45% agreed)",
    ", SD = 1.20, 45% agreed",
    " per person",
    "\nPercent agreement was high",
  )
  expect averages_in("The mean was 3.47{rest}.") == ["3.47"]
}

test "a percentage is unchecked, and confirming all isn't offered for it, however it's marked"
    with test_tabs {
  tab = open_with(
    each("Accuracy was 45.51 ± 3.20% (n = 20).", "The mean was 45.51 percent (n = 20).")
  )
  expect statuses(tab) == ["Unchecked"] and tab.texts(css("td small")) == ["A percentage"]
  expect not tab.is_visible(all_whole)
}

// The status of each result after confirming all. 21.34 and 22.34 aren't possible for 40 ratings.
fn after_confirming_all(sentence: Str) -> List<Status> {
  passage = "We tested 40 participants. {sentence}"
  var notes = Notes {}
  notes.confirm_all(results_in(passage))
  statuses_in(passage, notes: notes)
}

const with_units: List<Text> = [
  "It was (M = 21.34 UNIT).", "It was 21.34 ± 1.20 UNIT.", "It was 21.34 (SD = 1.20 UNIT).",
  "The mean was 21.34 (1.20) UNIT.", "M = 21.34, SD = 1.20 UNIT", "M = 21.34 (UNIT)",
  "The mean size (UNIT) was 21.34.", "Its size (UNIT) was 21.34 ± 1.20.",
  "The means were 21.34 and 22.34 UNIT.", "The means were 21.34 UNIT and 22.34.",
]

test "confirming all never checks an average that has a unit, wherever that's printed" {
  unit =
    each("ms", "s", "seconds", "min", "hours", "years", "cm", "kg", "mg/dL", "mmHg", "µV", "°C")
  for form in with_units {
    sentence = form.replace("UNIT", unit)
    expect (sentence, Set.of(after_confirming_all(sentence)))
      == (sentence, Set.of([Status.waiting]))
  }
}

test "confirming all never checks an age, a price or what's named as a percentage" {
  sentence = each(
    "(Mage = 21.34, SD = 1.20)",
    "(M age = 21.34)",
    "(M_age = 21.34)",
    "Their mean age was 21.34.",
    "The average age of the two groups was 21.34 and 22.34.",
    "Age: M = 21.34",
    "Their age was 21.34 ± 1.20.",
    "The age of the participants was 21.34 (SD = 1.20).",
    "They were aged 18–25 (M = 21.34).",
    "They were 18 to 25 years old (M = 21.34).",
    "Ages ranged from 18 to 25, with a mean of 21.34.",
    "The mean delay in seconds was 21.34.",
    "They paid $21.34 (SD = 1.20).",
    "The mean percentage correct was 21.34.",
    "The mean gain was 21.34 standard deviations.",
  )
  expect Set.of(after_confirming_all(sentence)) == Set.of([Status.waiting])
}

test "confirming all checks a rating that only has an age or a unit near it" {
  sentence = each(
    "Adjusted for age, the mean was 21.34.",
    "Age had no effect on liking (M = 21.34).",
    "The mean rating of the older age group was 21.34.",
    "The mean rating after 5 minutes was 21.34.",
    "Liking after 5 minutes was high (M = 21.34).",
    "The mean was 21.34 points.",
    "The mean was 21.34 in the second year.",
    "It was high (M = 21.34 SD = 1.20 d = 0.40).",
    "M = 21.34\nHours later it fell.",
  )
  expect after_confirming_all(sentence) == [Status.flagged]
}

test "an age and a time are left to confirm singly" with test_tabs {
  tab = open_with(
    "We tested 40 participants (Mage = 21.34). Responses were fast (M = 590.41 ms). Liking was high (M = 3.45)."
  )
  expect offer(tab) == "Confirms 1 average"
  tab.click(all_whole)
  expect statuses(tab) == ["To confirm", "To confirm", "Consistent"]
    and listed_queries(tab).is_empty()
  expect why_left(tab) == [
    "2 averages are left to confirm singly. Each is an age or has a unit of measurement, so it may not be of ratings.",
  ]
  type_for(tab, 2, "Sample size", "40")
  expect not tab.is_visible(all_whole)
  press_for(tab, 1, "Yes, whole numbers")
  expect statuses(tab) == ["Flagged", "To confirm", "Consistent"]
}
