import test_tabs { BrowserTab, css }
import ../steps {
  all_whole, change_text, choose, listed_queries, offer, open_confirmed, open_with, press_for,
  status, statuses, type_for, why_left,
}

with test_tabs

const pets = "Cats were liked (M = 3.47, n = 20). Dogs were liked more (M = 4.15, n = 20). Fish came last (M = 2.32, n = 25). The frist two differed, t(38) = 2.50, p = .017."

fn said(tab: BrowserTab) -> Text { tab.texts(css("#has-confirmed")).join("") }

test "confirming all checks every average, and outlasts a reload and a mended typo" {
  tab = open_with(pets)
  expect offer(tab) == "Confirms 3 averages"
  tab.click(all_whole)
  if each(false, true) { tab.reload() }
  if each(false, true) { change_text(tab, pets.replace("frist", "first")) }
  expect statuses(tab) == ["Flagged", "Consistent", "Consistent", "Consistent"]
  expect not tab.is_visible(all_whole)
  [query] = listed_queries(tab) else panic("there should be one query")
  expect query.contains("reports “M = 3.47”")
}

fn confirm_all_and_amend() -> BrowserTab {
  tab = open_confirmed(pets)
  type_for(tab, 1, "Ratings per person", "3")
  press_for(tab, 3, "No, or not sure")
  tab
}

test "after confirming all, a typed number or a No affects its own average alone" {
  tab = confirm_all_and_amend()
  expect statuses(tab) == ["Consistent", "Consistent", "Unchecked", "Consistent"]
  expect listed_queries(tab).is_empty() and not tab.is_visible(all_whole)
  tab.click(css("#result-1"))
  expect tab.texts(css(".steps dd"))[2] == "208"
}

test "taking back the confirmation of all keeps a typed number and a No, after a reload too" {
  tab = confirm_all_and_amend()
  if each(false, true) { tab.reload() }
  expect said(tab) == "You confirmed whole numbers here for 2 averages."
  tab.click("Take it back")
  expect statuses(tab) == ["To confirm", "To confirm", "Unchecked", "Consistent"]
  expect offer(tab) == "Confirms 2 averages" and not tab.is_visible("Take it back")
  tab.click(css("#result-1"))
  expect tab.value("Ratings per person") == "3"
  expect tab.count(css("#working [aria-pressed=true]")) == 0
}

test "confirming all goes by a size that was typed before, and an earlier Yes isn't taken back" {
  tab = open_with(pets)
  press_for(tab, 2, "Yes, whole numbers")
  type_for(tab, 1, "Sample size", "19")
  expect offer(tab) == "Confirms 2 averages" and not tab.is_visible("Take it back")
  tab.click(all_whole)
  expect statuses(tab) == ["Consistent", "Consistent", "Consistent", "Consistent"]
  tab.click(css("#result-1"))
  expect tab.texts(css(".steps dd"))[2] == "66"
  tab.click("Close the working")
  tab.click("Take it back")
  expect statuses(tab) == ["To confirm", "Consistent", "To confirm", "Consistent"]
}

test "confirming all doesn't overrule an earlier No, and taking it back leaves a later Yes" {
  tab = open_with(pets)
  press_for(tab, 3, "No, or not sure")
  tab.click(all_whole)
  expect statuses(tab) == ["Flagged", "Consistent", "Unchecked", "Consistent"]
  press_for(tab, 1, "Yes, whole numbers")
  tab.click("Take it back")
  expect statuses(tab) == ["Flagged", "To confirm", "Unchecked", "Consistent"]
}

test "after confirming all, an average with no sample size needs only that" {
  tab = open_with("Liking was high (M = 5.19). Trust was low (M = 2.50, n = 10).")
  expect offer(tab) == "Confirms 2 averages"
  tab.click(all_whole)
  expect statuses(tab) == ["To confirm", "Consistent"]
  expect listed_queries(tab).is_empty() and not tab.is_visible(all_whole)
  tab.click(css("#result-1"))
  expect tab.has_text(css(".conclusion"), "Enter how many people")
  tab.type("Sample size", "28")
  expect status(tab) == "Flagged"
  tab.type("Sample size", "27")
  expect status(tab) == "Consistent"
}

fn sixty_items() -> Text {
  items = List.filled_by(60, at => "Item {at + 1} was liked (M = 3.47, n = 20).")
  "{items.join(" ")} Recall rose, t(28) = 2.20, p = .036."
}

test "confirming all reaches the averages on other pages, and those that the filter hides" {
  set_time_limit(2m)
  tab = open_with(sixty_items())
  tab.click(each("1 Consistent", "Next page"))
  expect offer(tab) == "Confirms 60 averages"
  tab.click(all_whole)
  expect tab.texts(css(".tallies strong")) == ["60", "0", "0", "1"]
  expect listed_queries(tab).size == 60
}

test "confirming all isn't offered for a percentage or a test" {
  tab = open_with("The mean was 45.5%. Recall rose, t(28) = 2.20, p = .360.")
  expect statuses(tab) == ["Unchecked", "Flagged"] and not tab.is_visible(all_whole)
}

test "an average that's added or edited later has to be confirmed again" {
  tab = open_confirmed(pets)
  change_text(tab, "{pets.replace("4.15", "4.16")} Mice did well (M = 5.19, n = 28).")
  expect statuses(tab) == ["Flagged", "To confirm", "Consistent", "Consistent", "To confirm"]
  expect offer(tab) == "Confirms 2 averages"
  expect said(tab) == "You confirmed whole numbers here for 2 averages."
  tab.click(all_whole)
  expect statuses(tab) == ["Flagged", "Flagged", "Consistent", "Consistent", "Flagged"]
  tab.click("Take it back")
  expect offer(tab) == "Confirms 4 averages"
}

test "a new passage starts unconfirmed" {
  tab = open_confirmed(pets)
  tab.click("New passage")
  tab.click("Clear")
  tab.type("Results section", pets)
  tab.click("Check the passage")
  expect offer(tab) == "Confirms 3 averages" and not tab.is_visible("Take it back")
}

test "the keyboard keeps its place when a button goes" {
  tab = open_with(pets)
  for button in [all_whole, "Take it back"] {
    tab.press_in(button, "enter")
    expect not tab.is_visible(button) and tab.is_focused(css(".all-ratings"))
  }
}

fn all_that_shows(tab: BrowserTab) -> List<Text> {
  var shown = tab.texts(css("tr")) + listed_queries(tab)
  for number in 1..=tab.count(css(".mark")) {
    tab.click(css("#result-{number}"))
    shown.extend(tab.texts(css("#working")) + tab.texts(css("#working [aria-pressed=true]")))
  }

  shown
}

test "each average has the same row, working and query as if it were confirmed singly" {
  passage = "Liking was high (M = 5.19). {pets.replace("n = 25", "n = 20")}"
  singly = open_with(passage)
  for number in 1..=4 { press_for(singly, number, "Yes, whole numbers") }
  expect all_that_shows(open_confirmed(passage)) == all_that_shows(singly)
}

fn tests_as_shown(tab: BrowserTab) -> List<Text> {
  var shown = tab.texts(css("td small"))[1..] + listed_queries(tab)
  for number in 2..=4 {
    tab.click(css("#result-{number}"))
    shown.extend(tab.texts(css("#working")))
  }

  tab.click("Close the working")
  shown
}

test "neither confirming all nor taking it back changes a test's answer, row, working or query" {
  tab = open_with(
    "Dogs won (M = 4.15, n = 20), t(28) = 2.20, p = .360. It rose, t(39) = 2.70, p = .031. It fell, t = 2.45, p = .018."
  )
  tab.click(css("#result-3"))
  choose(tab, "Bonferroni")
  press_for(tab, 4, "Ask the authors")
  expect statuses(tab) == ["To confirm", "Flagged", "To confirm", "Unchecked"]
  expect offer(tab) == "Confirms 1 average" and listed_queries(tab).size == 2
  before = tests_as_shown(tab)
  for button in [all_whole, "Take it back"] {
    tab.click(button)
    expect statuses(tab)[1..] == ["Flagged", "To confirm", "Unchecked"]
    expect tests_as_shown(tab) == before
  }
}

test "the page gives each reason for leaving an average, even with no button to offer" {
  tab = open_with("We tested 21 participants (12 women, Mage = 21.34). Liking was high (M = 3.48).")
  expect why_left(tab).size == 2 and not tab.is_visible(all_whole)
  expect tab.texts(css("td small"))
    == ["An age or a measurement. Were its values whole numbers?", "Which sample size is it?"]
}
