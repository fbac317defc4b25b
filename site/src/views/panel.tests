import test_tabs { css }
import ../steps { open_example, open_first }

with test_tabs

// The recomputed p-values in these tests come from mpmath.
test "a flagged test opens into its working" {
  tab = open_first("t(54) = −1.79, p = .03")
  expect tab.is_visible("1 of 1")
  expect tab.texts(css(".conclusion")) == ["No values within the printed rounding agree."]
  expect tab.texts(css(".steps dt")) == [
    "t = −1.79 stands for a size of",
    "With df = 54, that gives a two-tailed p-value of",
    "The printed p = .03 stands for",
  ]
  expect tab.texts(css(".steps dd")) == ["1.785 to 1.795", ".0783 to .0799", ".025 to .035"]
  expect tab.has_text(css(".remark"), "opposite sides of .05")
}

test "F and chi-square tests show their own figures" {
  (passage, values) = each(
    ("F(2, 81) = 6.41, p = .003", ["6.405 to 6.415", ".00259 to .00262", ".0025 to .0035"]),
    ("χ²(2) = 7.52, p < .01", ["7.515 to 7.525", ".0232 to .0233", "0 to .01"]),
    ("χ²(2) > 7.52, p < .000", ["7.52 or more", "0 to .0233", "no probability"]),
  )
  tab = open_first(passage)
  expect tab.is_visible("1 of 1")
  expect tab.texts(css(".steps dd")).join("|") == values.join("|")
}

test "an unreadable result says why it wasn't checked" {
  tab = open_first("t = 2.45, p = .018")
  expect tab.is_visible("1 of 1")
  expect tab.has_text(css(".conclusion"), "No degrees of freedom were found")
  expect tab.texts(css("#working .verdict")) == ["Unchecked"] and tab.count(css(".steps")) == 0
}

test "the keyboard opens a result, and closing it brings the focus back" {
  tab = open_example()
  tab.press_in(css("#result-1"), "enter")
  expect tab.is_focused(css("#working"))
  tab.click("Previous result")
  expect tab.is_visible("10 of 10") and tab.texts(css("#working h2")) == ["t = 2.45, p = .018"]
  tab.click("Close the working")
  expect tab.count(css("#working")) == 0 and tab.is_focused(css("#result-10"))
}

test "the working names the degrees of freedom and the tails that it used" {
  (passage, words) = each(
    (
      "F(1.45, 40.6) = 5.2, p = .017",
      "With df = 1.445 to 1.455 and 40.55 to 40.65, that gives a p-value of",
    ),
    (
      "We used Greenhouse–Geisser. F(2, 41) = 5.2, p = .017",
      "With df = 1.5 to 2.5 and 40.5 to 41.5, that gives a p-value of",
    ),
    ("Welch’s F(2, 41) = 5.2, p = .01", "With df = 2 and 40.5 to 41.5, that gives a p-value of"),
    ("t(28) = 2.20, p = .018, one-tailed", "With df = 28, that gives a one-tailed p-value of"),
  )
  tab = open_first(passage)
  expect tab.is_visible("1 of 1")
  expect tab.texts(css(".steps dt"))[1] == words
}
