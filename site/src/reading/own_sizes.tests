import test_tabs { css }
import ../steps { all_whole, offer, open_confirmed, open_with, status, statuses }

test "a size just outside an average's brackets is only a guess, which a Yes can accept"
    with test_tabs {
  tab = open_confirmed("Cats (M = 3.47), n = 17, beat dogs (M = 3.15, n = 20).")
  expect statuses(tab) == ["To confirm", "Consistent"]
  tab.click(css("#result-1"))
  expect tab.value("Sample size") == "17"
  tab.click("Yes, whole numbers")
  expect status(tab) == "Consistent" and tab.texts(css(".steps dd"))[2] == "59"
}

test "a size after a list is its last average's own, and a guess for the rest" with test_tabs {
  (opening, offered, first) = each(
    ("", "Confirms 2 averages", "Consistent"),
    ("We tested 40 participants. ", "Confirms 1 average", "To confirm"),
  )
  tab = open_with("{opening}The means were 3.47 and 4.12 (n = 17).")
  expect offer(tab) == offered
  tab.click(all_whole)
  expect statuses(tab) == [first, "Consistent"]
}
