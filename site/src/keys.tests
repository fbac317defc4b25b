import test_tabs { css, open_tab }
import ./steps { open_with }

with test_tabs

test "a passage can be checked and read through by keys alone" {
  tab = open_tab("/")
  tab.type("Results section", "M = 3.5, t(28) = 2.20, p = .036")
  tab.press_in("Results section", "control+enter")
  tab.press("j")
  tab.press("j")
  expect tab.is_visible("2 of 2")
  tab.press("k")
  tab.press_in("Sample size", "j")
  expect tab.is_visible("1 of 2")
  tab.press("escape")
  expect tab.count(css("#working")) == 0
}

test "there's nothing to step to in a passage with no results" {
  tab = open_with("It went well.")
  tab.press("j")
  expect tab.is_visible("No results were found")
}
