import test_tabs { BrowserTab, css }
import ../steps { change_text, open_first, status }

with test_tabs

const passage = "Cats (M = 5.19, n = 28) beat dogs (M = 4.32, n = 25)."

fn confirm_first(text: Str) -> BrowserTab {
  tab = open_first(text)
  expect status(tab) == "To confirm" and tab.count(css(".steps")) == 0
  tab.click("Yes, whole numbers")
  tab
}

test "an average is checked after a yes, and not after a no" {
  tab = confirm_first(passage)
  expect status(tab) == "Flagged"
  expect tab.texts(css(".steps dd"))
    == ["5.185 to 5.195", "145.18 to 145.46", "none", "5.1786", "5.2143"]
  tab.click("No, or not sure")
  expect status(tab) == "Unchecked" and tab.count(css(".steps")) == 0
}

test "the next average has its own size, and needs its own confirmation" {
  tab = confirm_first(passage)
  tab.click("Next result")
  expect status(tab) == "To confirm" and tab.value("Sample size") == "25"
  tab.click("Yes, whole numbers")
  expect status(tab) == "Consistent"
  expect tab.texts(css(".steps dd")) == ["4.315 to 4.325", "107.875 to 108.125", "108", "4.3200"]
}

test "the sample size and the number of items can be corrected" {
  tab = confirm_first(passage)
  tab.type("Sample size", "27")
  expect status(tab) == "Consistent" and tab.texts(css(".steps dd"))[2] == "140"
  tab.type("Sample size", "28")
  tab.type("Ratings per person", "3")
  expect status(tab) == "Consistent" and tab.texts(css(".steps dd"))[2] == "436"
}

test "a size that's blank or isn't a count flags nothing" {
  tab = confirm_first(passage)
  tab.type(each("Sample size", "Ratings per person"), each("", "0", "2.5", "many"))
  expect status(tab) == "To confirm" and tab.count(css(".mark.is-flagged")) == 0
}

test "an average with no stated size asks for one" {
  tab = confirm_first("M = 5.19")
  expect tab.has_text(css(".conclusion"), "Enter how many people")
  tab.type("Sample size", "250")
  expect tab.has_text(css(".conclusion"), "so is any other")
}

test "a confirmation outlasts an edit elsewhere, but not a new passage" {
  tab = confirm_first(passage)
  change_text(tab, "First, M = 1.11. {passage}")
  expect tab.texts(css(".mark.is-flagged")) == ["M = 5.19"]
  change_text(tab, "Another paper.")
  change_text(tab, passage)
  expect tab.count(css(".mark.is-waiting")) == 2
}

fn confirm_next(tab: BrowserTab) {
  tab.click("Next result")
  expect status(tab) == "To confirm"
  tab.click("Yes, whole numbers")
}

test "the last average of a list is checked too" {
  tab = confirm_first("Means were 3.47, 4.12, and 5.01 (n = 17).")
  expect tab.texts(css(".mark")) == ["Means were 3.47", "4.12", "5.01"]
  expect status(tab) == "Consistent" and tab.texts(css(".steps dd"))[2] == "59"
  confirm_next(tab)
  expect status(tab) == "Consistent" and tab.texts(css(".steps dd"))[2] == "70"
  confirm_next(tab)
  expect status(tab) == "Flagged" and tab.value("Sample size") == "17"
  expect tab.texts(css(".steps dd"))[2..] == ["none", "5.0000", "5.0588"]
}

test "a negative average is checked in either place of a list" {
  (list, first, second) = each(("−0.45 and 0.35", "−9", "7"), ("0.35 and -0.45", "7", "−9"))
  tab = confirm_first("The means were {list} (n = 20).")
  expect tab.count(css(".mark")) == 2
  expect status(tab) == "Consistent" and tab.texts(css(".steps dd"))[2] == first
  confirm_next(tab)
  expect status(tab) == "Consistent" and tab.texts(css(".steps dd"))[2] == second
}

test "a negative average keeps its sign in the underline, the working and the query" {
  printed = "{each("−", "-", "–")}0.47"
  tab = confirm_first("Ratings of 20 participants were {printed} (SD = 1.20).")
  expect tab.texts(css(".mark.is-flagged")) == [printed]
  expect tab.texts(css(".steps dt"))[0] == "−0.47 stands for an average of"
  expect tab.texts(css(".steps dd"))
    == ["−0.475 to −0.465", "−9.5 to −9.3", "none", "−0.5000", "−0.4500"]
  tab.click("Close the working")
  tab.click("Queries for the authors (1)")
  expect tab.has_text(css(".letter li"), "participants were…” reports “{printed}”.")
  expect tab.has_text(css(".letter li"), "are −0.5000 and −0.4500.")
}
