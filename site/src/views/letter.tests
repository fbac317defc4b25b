import test_tabs { BrowserTab, css }
import ../steps { change_text, open_example, open_with }

with test_tabs

test "what's copied is the numbered list that's shown" {
  tab = open_example()
  tab.click("Queries for the authors (2)")
  [first, second] = tab.texts(css(".letter li")) else panic("there should be two queries")
  expect first.contains("“t(54) = 1.79, p = .03”") and first.contains("of .0783 to .0799.")
  expect second.contains("7.52, p < .01”") and second.contains("a p-value of .0232 to .0233.")
  tab.click("Copy the queries")
  expect tab.copied() == "{introduction}\n\n1. {first}\n\n2. {second}\n"
  expect tab.is_visible("Copied 2 queries.")
  tab.click("Download")
  expect tab.downloads().map(file => file.text()) == [tab.copied() else ""]
}

test "the list warns of averages that haven't been checked, and leads to each" {
  tab = open_example()
  tab.click("Queries for the authors (2)")
  for warning in ["2 averages haven’t", "1 average hasn’t"] {
    expect tab.has_text(css(".reminder"), warning)
    tab.click("Review")
    tab.click("Yes, whole numbers")
    tab.click("Close the working")
  }

  expect tab.count(css(".reminder")) == 0 and tab.is_visible("Queries for the authors (3)")
  expect tab.texts(css(".letter li"))[0].contains("5.1786 and 5.2143")
}

test "a flagged result can be left out, and an unchecked one put in" {
  tab = open_with("t(28) = 2.20, p = .003; t = 2.45, p = .018")
  tab.click(css("#result-1"))
  expect tab.is_checked("Ask the authors")
  tab.click("Ask the authors")
  tab.click("Next result")
  tab.click("Ask the authors")
  tab.click("Close the working")
  tab.click("Queries for the authors (1)")
  expect tab.has_text(css(".letter li"), "give the degrees of freedom")
}

test "taking back a confirmation takes back its query" {
  tab = open_with("M = 5.19, n = 28")
  tab.click(css(".mark"))
  tab.click("Yes, whole numbers")
  tab.click("Ask the authors")
  tab.click("Ask the authors")
  tab.click("No, or not sure")
  tab.click("Close the working")
  tab.click("Queries for the authors (0)")
  expect tab.is_visible("No queries for the authors") and not tab.is_visible("Copy the queries")
}

test "a test isn't queried for giving its one-tailed p-value as well" {
  second = each(" (one-tailed p = .018)", ", one-sided p = .018")
  tab = open_with("Recall rose, t(28) = 2.20, p = .036{second}.")
  expect tab.texts(css(".mark.is-consistent")) == ["t(28) = 2.20, p = .036"]
  expect tab.texts(css(".mark.is-unchecked")) == ["p = .018"]
  expect tab.is_visible("Queries for the authors (0)")
}

test "a regression's change in F is checked, and is quoted with its whole name" {
  heading = each("ΔF(1, 97)", "Fchange(1, 97)", "F change(1, 97)", "F-change (1, 97)")
  opening = "Step 2 improved the fit, ΔR² = .04, {heading} = 4.10"
  tab = open_with("{opening}, p = .002.")
  expect tab.count(css(".mark")) == 1 and tab.count(css(".mark.is-flagged")) == 1
  tab.click("Queries for the authors (1)")
  expect tab.has_text(css(".letter li"), "reports “{heading} = 4.10, p = .002”.")
  change_text(tab, "{opening}, p = .046.")
  expect tab.count(css(".mark")) == 1 and tab.count(css(".mark.is-consistent")) == 1
  expect tab.is_visible("Queries for the authors (0)")
}

// A result of each kind, and whether it offers a query once any ratings are confirmed.
const kinds: List<(Text, Bool)> = [
  ("t(28) = 2.20, p = .036", false),
  ("t(28) = 2.20, p = .003", true),
  ("t(28) = 2.20, padj = .11", true),
  ("F(1, 28) < 1", true),
  ("t = 2.45, p = .018", true),
  ("r(58) = .31, p = .016", false),
  ("M = 5.18", false),
  ("M = 5.19", true),
]

fn quoted_results(tab: BrowserTab) -> List<Text> {
  tab.texts(css(".letter li"))
    .map(query => Text(query.split_text("reports “").list()[1].cut_text("”").0))
}

test "a tick changes its own result's query and not its twin's, and outlasts a reload" {
  set_time_limit(2m)
  sentences = kinds.map(((printed, _)) => "Of 28 people, {printed}.").join(" ")
  tab = open_with("{sentences} {sentences}")
  tab.click(css("#result-1"))
  for round in 0..2 {
    for (printed, has_query) in kinds {
      if printed.starts_with("M") { tab.click("Yes, whole numbers") }
      expect tab.count(css(".query")) == Int(has_query)
      if round == 0 and has_query { tab.click("Ask the authors") }
      tab.click("Next result")
    }
  }

  tab.reload()
  tab.click("Queries for the authors (5)")
  expect quoted_results(tab) == [
    "t(28) = 2.20, padj = .11",
    "F(1, 28) < 1",
    "t = 2.45, p = .018",
    "t(28) = 2.20, p = .003",
    "M = 5.19",
  ]
}
