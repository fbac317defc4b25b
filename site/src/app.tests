import test_tabs { css, open_tab }
import ./steps { all_whole, change_text, listed_queries, open_example, open_with, statuses }

with test_tabs

test "there's nothing to check until something is pasted" {
  tab = open_tab("/")
  tab.type("Results section", " \n")
  expect tab.is_disabled("Check the passage") and tab.is_visible("Try an example")
  tab.type("Results section", "It rose.")
  expect not tab.is_disabled("Check the passage") and not tab.is_visible("Try an example")
}

test "the example's results are underlined by their status" {
  tab = open_example()
  expect tab.texts(css(".mark.is-flagged"))
    == ["t(54) = 1.79, p = .03", "χ²(2, N = 84) = 7.52, p < .01"]
  expect tab.texts(css(".mark.is-waiting")) == ["M = 5.19", "M = 4.32"]
  expect tab.texts(css(".mark.is-unchecked")) == ["r(82) = .34, p = .002", "t = 2.45, p = .018"]
  expect tab.count(css(".mark.is-consistent")) == 4
}

test "the passage in README.md gives the statuses and the queries that are shown there" {
  tab = open_with(
    "We tested 20 participants. Liking was high (M = 3.47, SD = 1.10). Recall rose, t(19) = 2.20, p = .004, and so did trust, F(1, 19) = 4.84, p = .040. They were related, r(18) = .52, p = .019."
  )
  expect tab.texts(css(".mark"))
    == ["M = 3.47", "t(19) = 2.20, p = .004", "F(1, 19) = 4.84, p = .040", "r(18) = .52, p = .019"]
  expect statuses(tab) == ["To confirm", "Flagged", "Consistent", "Unchecked"]
  tab.click(all_whole)
  expect statuses(tab) == ["Flagged", "Flagged", "Consistent", "Unchecked"]
  expect listed_queries(tab) == [
    "The sentence beginning “Liking was high…” reports “M = 3.47”. If this is the average of 1 whole-number rating from each of 20 people, the nearest possible values are 3.4500 and 3.5000. Could you please confirm the average, and how many responses it is based on?",
    "The sentence beginning “Recall rose…” reports “t(19) = 2.20, p = .004”. From the statistic and its degrees of freedom, allowing for rounding, we calculate a two-tailed p-value of .0400 to .0408. Could you please check these values, or let us know if the p-value was obtained in another way?",
  ]
}

test "the passage is shown just as it was pasted" {
  passage = "M = 3.5 for <b>cafés</b> 🙂, 𝑡(28) = −2.20, p = .036; and so on."
  expect open_with(passage).texts(css(".passage")) == [passage]
}

test "an edit is checked afresh, unless it's discarded" {
  tab = open_example()
  change_text(tab, "t(28) = 2.20, p = .036")
  tab.click("Edit text")
  expect tab.value("Results section") == "t(28) = 2.20, p = .036"
  tab.type("Results section", "")
  tab.click("Discard changes")
  expect tab.texts(css(".mark.is-consistent")) == ["t(28) = 2.20, p = .036"]
}

test "starting a new passage asks first" {
  tab = open_example()
  tab.click("New passage")
  tab.click("Cancel")
  expect tab.count(css(".mark")) == 10
  tab.click("New passage")
  tab.click("Clear")
  expect tab.value("Results section") == "" and not tab.is_visible("Discard changes")
}

test "the first screen works through one test" {
  expect open_tab("/").texts(css(".specimen strong")) == [".0783 to .0799"]
}

test "every screen fits a phone, and an open result shows above its working" {
  set_time_limit(2m)
  tab = open_tab("/")
  tab.resize(360, 740)
  expect not tab.overflows_horizontally(css("html"))
  tab.click("Try an example")
  expect not tab.overflows_horizontally(css("html"))
  tab.click("Open M = 5.19")
  tab.click("Yes, whole numbers")
  expect not tab.overflows_horizontally(css("#working"))
  expect 0.0 <= tab.bounding_box(css("#result-1")).y < tab.bounding_box(css("#working")).y
}

test "random use never breaks the page" {
  set_time_limit(2m)
  open_example().run_random_steps(80)
}

// The first p-value is exp(-3.76), and the second comes from mpmath.
test "the browser's arithmetic copes with the longest numbers and the largest samples" {
  tab = open_with(
    "χ²(2) = 7.5200000000000001, p = .023283740374897009; t(10000000) = 1.960000, p = .0499958; M = 999.999999, n = 999,999"
  )
  tab.click(css("#result-3"))
  tab.click("Yes, whole numbers")
  tab.type("Ratings per person", "1000")
  expect tab.count(css(".mark.is-consistent")) == 3
  expect tab.texts(css(".steps dd"))[2] == "999,998,998,501 to 999,998,999,500"
}
