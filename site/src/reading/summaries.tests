import test_tabs
import ../helpers { averages_in }
import ../steps { all_whole, open_with, statuses }

test "other summaries aren't taken for averages" {
  passage = each(
    "Mdn = 3.5, SD = 1.2",
    "MSE = 3.47",
    "a mean difference of 0.45",
    "the mean of 12 items",
    "months = 3.5",
  )
  expect averages_in(passage).is_empty()
}

test "the standard deviation that's listed with an average isn't one" {
  passage = each(
    "The mean and standard deviation were 3.48 and 1.11, respectively (n = 21).",
    "Liking was high (M = 3.48, 1.11 SD, n = 21).",
  )
  expect averages_in(passage) == ["3.48 of 21"]
}

const other_names: List<Text> = [
  "standard deviation", "SD", "standard error", "SE", "variance", "median", "reliability",
  "mean square",
]

// NAME stands for one of those. In each of these it names the 1.11, and 3.48 is the only average.
const with_others: List<Text> = [
  "The NAME was 1.11 (SD = 0.20), and the mean was 3.48.",
  "In Study 2 the NAME for cats and dogs was 1.11 ± 0.20 (M = 3.48).",
  "The NAME of the mean was 1.11 (M = 3.48).",
  "The NAME of the averaged ratings was 1.11 (M = 3.48).",
  "The NAME of the two group means was 1.11 (M = 3.48).",
  "The average NAME was 1.11 (M = 3.48).",
  "Items were averaged and NAME was 1.11 (M = 3.48).",
  "Items were averaged, with a NAME of 1.11 ± 0.20 (M = 3.48).",
  "The NAME was 1.11 (SD = 0.20) for cats and 1.11 (SD = 0.30) for dogs (M = 3.48).",
  "The NAME values were 1.11 and 1.11 (SD = 0.20), and M = 3.48.",
  "The mean and NAME were 3.48 and 1.11.",
  "The mean and its NAME for cats were 3.48 and 1.11, respectively.",
  "The NAME and mean were 1.11 and 3.48.",
  "The range was wide, and the NAME, mean and NAME were 1.11, 3.48 and 1.11.",
  "It was high (M = 3.48, 1.11 NAME).",
  "The means were 3.48 and 1.11 (NAME).",
]

// In each of these NAME names nothing, or only the 1.11.
const with_bystanders: List<Text> = [
  "The mean (NAME) was 3.48 (1.11).",
  "The mean ± NAME was 3.48 ± 1.11.",
  "The mean and NAME were 3.48 (1.11).",
  "The NAME was small and liking was 3.48 (SD = 1.11).",
  "Despite the large NAME the mean was 3.48.",
  "The NAME was small, with a mean of 3.48.",
  "Liking among those above the NAME was 3.48 (SD = 1.11).",
  "The mean rating for items with a high NAME was 3.48 (SD = 1.11).",
  "Liking in the high-NAME group was 3.48 (SD = 1.11).",
  "Those with a low NAME scored 3.48 (SD = 1.11).",
  "M = 3.48 NAME = 1.11",
  "M = 3.48\nNAME values were small.",
]

test "a number is an average unless its own words call it something else" {
  form = (with_others + with_bystanders)[each(0..with_others.size + with_bystanders.size)]
  for name in other_names {
    passage =
      form.replace("NAME", name).replace("\n{name}", "\n{name[..1].upper_ascii()}{name[1..]}")
    expect (passage, averages_in(passage)) == (passage, ["3.48"])
  }
}

test "a mean square's symbol isn't a mean's" {
  expect averages_in(
    "{each("MS", "MS error", "MSbetween", "MS_within", "MSeffect", "Mdns", "Medians")} = 1.11"
  ).is_empty()
  expect averages_in("{each("Ms", "MSingle", "Mstudents")} = 3.48") == ["3.48"]
}

test "pairs of means and standard deviations give just the means" {
  passage = each(
    "The means and standard deviations were 3.48 and 1.11 for cats and 4.15 and 1.20 for dogs.",
    "The means and standard deviations were 3.48 (1.11) and 4.15 (1.20).",
    "The means and standard deviations were 3.48 and 4.15, and 1.11 and 1.20.",
    "The mean reliability rating was 3.48, and the mean rating of reliability was 4.15.",
  )
  expect averages_in(passage) == ["3.48", "4.15"]
}

test "confirming all isn't offered for a standard error, a median, a reliability or a mean square"
    with test_tabs {
  tab = open_with(
    each(
      "The standard error of the mean was 0.21 (n = 20).",
      "The median was 3.47 (SD = 1.20, n = 20).",
      "Items were averaged and reliability was .87 (N = 20).",
      "We tested 20 participants. Groups differed, F(1, 18) = 4.50, MS = 12.47, p = .048.",
    )
  )
  expect not tab.is_visible(all_whole) and not statuses(tab).has("To confirm")
}
