// Steps that the page tests share.
import test_tabs { BrowserTab, css, open_tab }

pub fn open_with(passage: Str) -> BrowserTab {
  tab = open_tab("/")
  tab.type("Results section", passage)
  tab.click("Check the passage")
  tab
}

pub fn open_example() -> BrowserTab {
  tab = open_tab("/")
  tab.click("Try an example")
  tab
}

pub fn change_text(tab: BrowserTab, passage: Str) {
  tab.click("Edit text")
  tab.type("Results section", passage)
  tab.click("Check the passage")
}

pub fn open_first(passage: Str) -> BrowserTab {
  tab = open_with(passage)
  tab.click(css("#result-1"))
  tab
}

pub fn choose(tab: BrowserTab, method: Str) { tab.type("How was the p-value obtained?", method) }

// That of the result whose working is open.
pub fn status(tab: BrowserTab) -> Text { tab.texts(css("#working > header .verdict")).join("") }

// Those of all the underlined results, in order.
pub fn statuses(tab: BrowserTab) -> List<Text> {
  List.filled_by(
    tab.count(css(".mark")),
    at => tab.attribute(css("#result-{at + 1}"), "title") else "",
  )
}

pub const all_whole = "All the ratings were whole numbers"

// What that button says that it would confirm.
pub fn offer(tab: BrowserTab) -> Text { tab.texts(css("#would-confirm")).join("") }

pub fn why_left(tab: BrowserTab) -> List<Text> { tab.texts(css(".left-out")) }

pub fn listed_queries(tab: BrowserTab) -> List<Text> {
  tab.click(css("[role=tab]:last-of-type"))
  listed = tab.texts(css(".letter li"))
  tab.click(css("[role=tab]:first-of-type"))
  listed
}

// Checks the passage, and confirms all its averages.
pub fn open_confirmed(passage: Str) -> BrowserTab {
  tab = open_with(passage)
  tab.click(all_whole)
  tab
}

// These open a result's working, and close it afterward.
pub fn press_for(tab: BrowserTab, number: Int, button: Str) {
  tab.click(css("#result-{number}"))
  tab.click(button)
  tab.click("Close the working")
}

pub fn type_for(tab: BrowserTab, number: Int, field: Str, text: Str) {
  tab.click(css("#result-{number}"))
  tab.type(field, text)
  tab.click("Close the working")
}
