import test_tabs { BrowserTab, css }
import ../steps { change_text, choose, open_first, open_with, status }

with test_tabs

test "an answer is checked as it's typed, and the default can be chosen again" {
  tab = open_first("It rose, t(39) = 2.70, p = .031.")
  expect status(tab) == "Flagged" and tab.value("How was the p-value obtained?") == "as_stated"
  choose(tab, "Bonferroni")
  expect status(tab) == "To confirm"
    and tab.has_text(css(".conclusion"), "Enter the number of comparisons")
  tab.type("Number of comparisons", "3")
  expect status(tab) == "Consistent"
  expect tab.texts(css(".steps dd"))[1..] == [".0101 to .0103", ".0302 to .0310", ".0305 to .0315"]
  expect tab.has_text(
    css("#working figure:first-of-type"),
    "The unadjusted p-value is its shaded share.",
  )
  choose(tab, "As the passage says")
  expect status(tab) == "Flagged" and not tab.is_visible("Number of comparisons")
  expect tab.texts(css(".steps dd"))[1..] == [".0101 to .0103", ".0305 to .0315"]
}

test "the next test has an answer of its own, and each outlasts a reload" {
  tab = open_first("It rose, t(39) = 2.70, p = .031. It fell, t(39) = 2.70, p = .031.")
  choose(tab, "Šidák")
  tab.type("Number of comparisons", "2.5")
  tab.click("Next result")
  expect status(tab) == "Flagged" and tab.value("How was the p-value obtained?") == "as_stated"
  tab.reload()
  tab.click(css("#result-1"))
  expect status(tab) == "To confirm" and tab.value("Number of comparisons") == "2.5"
}

test "a test whose sentence names a correction is checked once there's an answer" {
  tab = open_first("It rose, t(28) = 1.20, p = .001, Bonferroni corrected.")
  expect status(tab) == "Unchecked"
  choose(tab, "Holm, Benjamini–Hochberg, Tukey or Dunnett")
  expect status(tab) == "Flagged" and tab.texts(css(".steps dd"))[2] == ".238 to 1.00"
  choose(tab, "Not adjusted")
  expect status(tab) == "Flagged" and tab.is_checked("Ask the authors")
  expect tab.count(css(".comparison")) == 1
  choose(tab, "Another way, such as an exact test")
  expect status(tab) == "Unchecked" and not tab.is_checked("Ask the authors")
  expect tab.count(css(".comparison")) == 0
}

test "tails can be chosen, and given back to the passage" {
  tab = open_first("One-tailed tests were used for H1. It rose, t(28) = 2.20, p = .018.")
  expect status(tab) == "Consistent"
  tab.type("Tails", "Two tails")
  expect status(tab) == "Flagged"
  tab.type("Tails", "As the passage says")
  expect status(tab) == "Consistent"
}

test "each test is asked just what applies to it" {
  (passage, methods, has_sphericity, has_tails) = each(
    ("F(2, 78) = 4.10, p = .035", 7, true, false),
    ("We used Greenhouse–Geisser. F(2, 78) = 4.10, p = .035", 7, true, false),
    ("F(1, 39) = 4.10, p = .035", 6, false, false),
    ("F(1.40, 54.60) = 4.10, p = .035", 6, false, false),
    ("F(2, 54.60) = 4.10, p = .035", 6, false, false),
    ("χ²(2) = 4.10, p = .035", 6, false, false),
    ("t(39) = 4.10, p = .035", 6, false, true),
    ("t(39) = 4.10", 0, false, false),
    ("t = 4.10, p = .035", 0, false, false),
  )
  tab = open_first(passage)
  offered = tab.texts(css(".method option"))
  expect offered.size == methods and offered.has("Sphericity") == has_sphericity
  expect tab.is_visible("Tails") == has_tails
}

test "the list of queries warns of tests that are waiting, as it does of averages" {
  (passage, warning) = each(
    ("t(39) = 2.70, p = .031", "1 result hasn’t"),
    ("t(39) = 2.70, p = .031; M = 3.47", "2 results haven’t"),
  )
  tab = open_first(passage)
  choose(tab, "Bonferroni")
  tab.click("Close the working")
  tab.click("Queries for the authors (0)")
  expect tab.has_text(css(".reminder"), warning)
}

test "the keys that step through the results are left to a list that has the focus" {
  set_time_limit(2m)
  tab = open_first("t(39) = 2.70, p = .031; M = 3.47")
  tab.press_in("How was the p-value obtained?", "j")
  expect tab.is_visible("1 of 2")
}

test "choosing Sphericity fills in the printed ε, which can then be changed" {
  tab = open_first(
    "Greenhouse–Geisser corrections were used. Liking varied, F(2, 78) = 4.10, p = .035, ε = .70."
  )
  expect status(tab) == "Unchecked" and tab.has_text(css(".remark"), "“Greenhouse–Geisser”")
  choose(tab, "Sphericity")
  expect tab.value("Epsilon (ε)") == ".70" and status(tab) == "Consistent"
  expect tab.texts(css(".steps dd"))[3] == ".0344 to .0353"
  tab.type("Epsilon (ε)", ".90")
  tab.reload()
  tab.click(css(".mark"))
  expect status(tab) == "Flagged" and tab.texts(css(".steps dd"))[3] == ".0240 to .0246"
  tab.type("Epsilon (ε)", each(".40", "1.20", ""))
  expect status(tab) == "To confirm" and tab.has_text(css(".conclusion"), "Enter ε")
}
