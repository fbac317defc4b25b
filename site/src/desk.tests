import test_tabs { css, open_tab }
import ./steps { change_text, listed_queries, open_first, open_with, press_for, statuses }

with test_tabs

test "a reload keeps the passage, the answers and an unfinished edit" {
  tab = open_with("M = 5.19")
  tab.click(css(".mark"))
  tab.type("Sample size", "28")
  tab.click("Yes, whole numbers")
  tab.click("Edit text")
  tab.type("Results section", "Half typ")
  tab.reload()
  expect tab.value("Results section") == "Half typ"
  tab.click("Discard changes")
  tab.reload()
  expect tab.texts(css("td small")) == ["Not possible with 28 ratings"]
}

test "the text stays in its own tab, and a new passage erases it" {
  tab = open_with("A secret, M = 5.19")
  tab.click(css(".mark"))
  tab.click("Yes, whole numbers")
  expect open_tab("/").value("Results section") == ""
  expect (tab.stored(:tab, "notes") else "").contains("secret")
  tab.click("New passage")
  tab.click("Clear")
  for name in ["passage", "notes", "draft"] {
    expect not (tab.stored(:tab, name) else "").contains("secret")
  }
}

test "the page still checks a passage when nothing can be saved" {
  tab = open_tab("/")
  tab.set_storage_full(true)
  tab.click("Try an example")
  tab.click(css("#result-1"))
  tab.click("Yes, whole numbers")
  tab.click("Next result")
  tab.click("Yes, whole numbers")
  expect tab.count(css(".mark.is-flagged")) == 3 and tab.count(css(".mark.is-waiting")) == 0
}

test "notes that were saved before tests had answers still open" {
  tab = open_with("M = 5.19")
  tab.store(
    :tab,
    "notes",
    `{"answers":{"«M = 5.19» n = 0 (1 of 1)":{"ratings":"whole","people":28,"items":1}},"is_queried":{}}`,
  )
  tab.reload()
  expect tab.texts(css("td small")) == ["Not possible with 28 ratings"]

  // Each Yes of that time was an average's own.
  expect not tab.is_visible("Take it back")
}

// The sentences are alike but for the one that has a typo, if any does.
fn three_studies(typo_at: Int?) -> Text {
  List
    .filled_by(3, at => "It was {if at == typo_at { "hgih" } else { "high" }} (M = 3.5).")
    .join(" ")
}

test "a typo that's made or mended in one sentence leaves each of the others its own answer" {
  (edited, is_mended) = (each(0..3), each(false, true))
  (sound, faulty) = (three_studies(none), three_studies(edited))
  tab = open_with(if is_mended { faulty } else { sound })
  for number in 1..=3 {
    tab.click(css("#result-{number}"))
    tab.type("Sample size", "{number}")
  }

  change_text(tab, if is_mended { sound } else { faulty })
  for number in 1..=3 {
    tab.click(css("#result-{number}"))
    expect tab.value("Sample size") == if number == edited + 1 { "" } else { "{number}" }
  }
}

const near_copies = "Recall rose, t(28) = 2.20, p = .108. Recall rsoe, t(28) = 2.20, p = .108."

test "a test's method stays its own when another sentence is mended into a copy of it" {
  tab = open_first(near_copies)
  steps.choose(tab, "Bonferroni")
  tab.type("Number of comparisons", "3")
  change_text(tab, near_copies.replace("rsoe", "rose"))
  if each(false, true) { tab.reload() }
  expect statuses(tab) == ["Consistent", "Flagged"]
}

test "a test stays out of the queries when another sentence is mended into a copy of it" {
  tab = open_with(near_copies)
  press_for(tab, 1, "Ask the authors")
  change_text(tab, near_copies.replace("rsoe", "rose"))
  expect statuses(tab) == ["Flagged", "Flagged"] and listed_queries(tab).size == 1
  tab.click(css("#result-1"))
  expect not tab.is_checked("Ask the authors")
}

test "if either of two copies could be the one that was deleted, the other has no answer" {
  sentence = "It was high (M = 3.5)."
  tab = open_with("{sentence} {sentence}")
  tab.click(css("#result-{each(1, 2)}"))
  tab.type("Sample size", "20")
  change_text(tab, sentence)
  tab.click(css("#result-1"))
  expect tab.value("Sample size") == ""
}

test "an old answer's size counts as typed if it isn't the suggested one" {
  (people, is_typed) = each((21, true), (12, false))
  tab = open_with("We tested 21 participants (12 women). M = 3.48")
  answer =
    `{"ratings":"unanswered","people":#,"items":1,"is_said_of_all":false}`.replace("#", "{people}")
  tab.store(:tab, "notes", `{"answers":{"«M = 3.48» n = 12 (1 of 1)":#}}`.replace("#", answer))
  tab.reload()
  expect tab.is_visible("Confirms 1 average") == is_typed
}

test "an old confirmation that no result has any more isn't counted" {
  tab = open_with("Results\nM = 3.48")
  tab.store(
    :tab,
    "notes",
    `{"answers":{"Results\n«M = 3.48» n = 0 (1 of 1)":{"ratings":"whole","items":1,"is_said_of_all":true}}}`,
  )
  tab.reload()
  expect tab.is_visible("Confirms 1 average") and not tab.is_visible("Take it back")
}
