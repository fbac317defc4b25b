import test_tabs { css }
import ../steps { change_text, open_example, open_with }

with test_tabs

test "every result is listed in order, with what was found" {
  tab = open_with(
    "t(28) = 2.20, p = .003; M = 5.19, n = 28; t(2B) = 2.2, p = .04; χ2(2) = 7.52, p = .02; t(28) = 2.20, ns"
  )
  expect tab.texts(css("td .row-link")) == [
    "t(28) = 2.20, p = .003",
    "M = 5.19",
    "t(2B) = 2.2, p = .04",
    "χ2(2) = 7.52, p = .02",
    "t(28) = 2.20",
  ]
  expect tab.texts(css("td .verdict"))
    == ["Flagged", "To confirm", "Unchecked", "Consistent", "Unchecked"]
  expect tab.texts(css("td small")) == [
    "Recomputed p: .0358 to .0366",
    "Were the ratings whole numbers?",
    "Unreadable degrees of freedom",
    "Recomputed p: .0232 to .0233",
    "No p-value to compare. Recomputed p: .0358 to .0366",
  ]
}

test "the tallies follow a confirmation" {
  tab = open_example()
  expect tab.texts(css(".tallies strong")) == ["2", "2", "2", "4"]
  tab.click("Open M = 5.19")
  tab.click("Yes, whole numbers")
  tab.click("Close the working")
  expect tab.texts(css(".tallies strong")) == ["3", "1", "2", "4"]
  expect tab.texts(css("td small"))[0] == "Not possible with 28 ratings"
}

test "a tally filters the table, until it's pressed again or the text changes" {
  tab = open_example()
  tab.click("2 Unchecked")
  expect tab.texts(css("td .row-link")) == ["r(82) = .34, p = .002", "t = 2.45, p = .018"]
  tab.click("2 Unchecked")
  expect tab.count(css("td .row-link")) == 10
  tab.click("2 Flagged")
  change_text(tab, "M = 3.5")
  expect tab.texts(css("td .row-link")) == ["M = 3.5"]
}

test "a passage with no results says that nothing was checked" {
  expect open_with("It went well.").is_visible("No results were found")
}

test "a long list has pages, and a filter chosen on a later one still shows its rows" {
  tab = open_with("M = 3.5; {"p = .1; ".repeat(25)}")
  expect tab.count(css("td .row-link")) == 25
  tab.click("Next page")
  expect tab.texts(css("td .row-link")) == ["p = .1"]
  tab.click("1 To confirm")
  expect tab.texts(css("td .row-link")) == ["M = 3.5"]
}

test "a recomputed p-value says that it's one-tailed, whatever the test's status" {
  rest = each("= 2.20, p = .018", "= 2.20, p = .5", "= 2.20", "= 2.20, padj = .5", "< 1, p = .01")
  tab = open_with("t(28) {rest} (one-tailed)")
  expect tab.texts(css("td small"))[0].ends_with(", one-tailed")
}
