import test_tabs { css, open_tab }
import ./steps { open_with }

with test_tabs

test "a reload keeps the passage, the answers and an unfinished edit" {
  tab = open_with("M = 5.19")
  tab.click(css(".mark"))
  tab.type("Sample size", "28")
  tab.click("Yes, whole numbers")
  tab.click("Edit text")
  tab.type("Results section", "Half typ")
  tab.reload()
  expect tab.value("Results section") == "Half typ"
  tab.click("Discard changes")
  tab.reload()
  expect tab.texts(css("td small")) == ["Not possible with 28 ratings"]
}

test "the text stays in its own tab, and a new passage erases it" {
  tab = open_with("A secret, M = 5.19")
  tab.click(css(".mark"))
  tab.click("Yes, whole numbers")
  expect open_tab("/").value("Results section") == ""
  expect (tab.stored(:tab, "notes") else "").contains("secret")
  tab.click("New passage")
  tab.click("Clear")
  for name in ["passage", "notes", "draft"] {
    expect not (tab.stored(:tab, name) else "").contains("secret")
  }
}

test "the page still checks a passage when nothing can be saved" {
  tab = open_tab("/")
  tab.set_storage_full(true)
  tab.click("Try an example")
  tab.click(css("#result-1"))
  tab.click("Yes, whole numbers")
  tab.click("Next result")
  tab.click("Yes, whole numbers")
  expect tab.count(css(".mark.is-flagged")) == 3 and tab.count(css(".mark.is-waiting")) == 0
}

test "notes that were saved before tests had answers still open" {
  tab = open_with("M = 5.19")
  tab.store(
    :tab,
    "notes",
    `{"answers":{"«M = 5.19» n = 0 (1 of 1)":{"ratings":"whole","people":28,"items":1}},"is_queried":{}}`,
  )
  tab.reload()
  expect tab.texts(css("td small")) == ["Not possible with 28 ratings"]

  // Each Yes of that time was an average's own.
  expect not tab.is_visible("Take it back")
}

test "an old answer's size counts as typed if it isn't the suggested one" {
  (people, is_typed) = each((21, true), (12, false))
  tab = open_with("We tested 21 participants (12 women). M = 3.48")
  answer =
    `{"ratings":"unanswered","people":#,"items":1,"is_said_of_all":false}`.replace("#", "{people}")
  tab.store(:tab, "notes", `{"answers":{"«M = 3.48» n = 12 (1 of 1)":#}}`.replace("#", answer))
  tab.reload()
  expect tab.is_visible("Confirms 1 average") == is_typed
}

test "an old confirmation that no result has any more isn't counted" {
  tab = open_with("Results\nM = 3.48")
  tab.store(
    :tab,
    "notes",
    `{"answers":{"Results\n«M = 3.48» n = 0 (1 of 1)":{"ratings":"whole","items":1,"is_said_of_all":true}}}`,
  )
  tab.reload()
  expect tab.is_visible("Confirms 1 average") and not tab.is_visible("Take it back")
}
