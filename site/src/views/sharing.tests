import test_tabs { BrowserTab, css }
import ../steps { change_text, choose, listed_queries, open_first, status, statuses, type_for }

with test_tabs

const passage = "All p-values are Bonferroni corrected. Warm beat cold, t(39) = 2.70, p = .031. It didn't beat neutral, t(39) = 1.20, p = .712. Order had no effect, t(39) = 0.50, p = 1.00. Age mattered, t(38) = 2.50, p = .017."

fn start_sharing(tab: BrowserTab, count: Str) {
  choose(tab, "Bonferroni")
  tab.type("Number of comparisons", count)
  tab.click("Use this method for other tests")
}

fn share_with_flagged() -> BrowserTab {
  tab = open_first(passage)
  expect statuses(tab) == ["Flagged", "Flagged", "Flagged", "Consistent"]
  expect tab.texts(css(".remark")).any(remark => remark.contains("“Bonferroni”"))
  start_sharing(tab, "3")
  expect status(tab) == "Consistent" and tab.texts(css(".steps dd"))[2] == ".0302 to .0310"
  tab.click("Tick all the flagged ones")
  tab.click("Give it to 2 tests")
  tab
}

test "one answer settles all the flagged tests, and outlasts a reload" {
  tab = share_with_flagged()
  expect tab.is_focused("Use this method for other tests") and tab.count(css(".picker")) == 0
  if each(false, true) { tab.reload() } else { tab.click("Close the working") }
  expect statuses(tab) == ["Consistent", "Consistent", "Consistent", "Consistent"]
  expect tab.is_visible("Queries for the authors (0)")
  expect tab.texts(css("td small"))[1..] == [
    "Recomputed p: .706 to .718, with a Bonferroni adjustment for 3 comparisons",
    "Recomputed p: about 1.00, with a Bonferroni adjustment for 3 comparisons",
    "Recomputed p: .0167 to .0171",
  ]
}

test "changing one test's answer or text leaves the others that were given its method alone" {
  tab = share_with_flagged()
  type_for(tab, 1, "Number of comparisons", "6")
  [query] = listed_queries(tab) else panic("there should be one query")
  expect query.contains(".0604 to .0620, with a Bonferroni adjustment for 6 comparisons")
  expect statuses(tab) == ["Flagged", "Consistent", "Consistent", "Consistent"]
  for count in ["", "0", "2.5"] {
    type_for(tab, 1, "Number of comparisons", count)
    expect listed_queries(tab).is_empty()
    expect statuses(tab) == ["To confirm", "Consistent", "Consistent", "Consistent"]
  }

  type_for(tab, 1, "Number of comparisons", "3")
  expect listed_queries(tab).is_empty()
  change_text(tab, passage.replace("1.20", "1.21"))
  expect statuses(tab) == ["Consistent", "Flagged", "Consistent", "Consistent"]
  tab.click(css("#result-2"))
  expect tab.value("How was the p-value obtained?") == "as_stated"
}

test "a method can be given to the other tests with p-values, and a ticked one keeps its tails" {
  tab = open_first(
    "t(39) = 2.70, p = .031; M = 3.47; t(28) = 2.20, p = .054; t(9) = 1.1; r = .3, p = .2; χ²(2) = 7.52, p = .07"
  )
  tab.type("Tails", "Two tails")
  tab.click(css("#result-3"))
  tab.type("Tails", "One tail")
  tab.click(css("#result-1"))
  start_sharing(tab, "3")
  expect tab.texts(css(".others label"))
    == ["3. t(28) = 2.20, p = .054", "6. χ²(2) = 7.52, p = .07"]
  expect tab.is_disabled("Give it to 0 tests")
  for row in ["6. χ²(2) = 7.52, p = .07", "3. t(28) = 2.20, p = .054", "6. χ²(2) = 7.52, p = .07"] {
    tab.click(row)
  }

  tab.click("Give it to 1 test")
  expect statuses(tab)
    == ["Consistent", "To confirm", "Consistent", "Unchecked", "Unchecked", "Flagged"]
}

test "ticking the flagged ones reaches every page, and keeps what was ticked" {
  tab = open_first("t(28) = 2.20, p = .036. {"So t(39) = 2.70, p = .031. ".repeat(30)}")
  tab.click(css("#result-2"))
  start_sharing(tab, "3")
  tab.click(css(".others tbody tr:first-child input"))
  tab.click(css(".others tbody tr:nth-child(2) input"))
  tab.click("Tick all the flagged ones")
  tab.click("Give it to 30 tests")
  expect tab.texts(css(".mark.is-flagged")) == ["t(28) = 2.20, p = .036"]
}

test "Sphericity can't be given to others, and a lone test has none to give to" {
  tab = open_first("F(2, 78) = 4.10, p = .035; F(2, 78) = 5.10, p = .035")
  expect tab.is_visible("Use this method for other tests")
  choose(tab, "Sphericity")
  expect not tab.is_visible("Use this method for other tests")
  expect not open_first("t(39) = 2.70, p = .031; M = 3.47")
    .is_visible("Use this method for other tests")
}

test "the question and a long list fit a phone" {
  set_time_limit(5m)
  tab = open_first("So t(39) = 2.70, d = 0.81, 95% CI [0.20, 1.42], p = .031. ".repeat(30))
  tab.resize(360, 740)
  choose(tab, "Holm, Benjamini–Hochberg, Tukey or Dunnett")
  tab.click("Use this method for other tests")
  expect not tab.overflows_horizontally(css("#working"))
  expect not tab.overflows_horizontally(css(".others"))
}
