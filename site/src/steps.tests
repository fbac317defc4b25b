// Steps that the page tests share.
import test_tabs { BrowserTab, css, open_tab }

pub fn open_with(passage: Str) -> BrowserTab {
  tab = open_tab("/")
  tab.type("Results section", passage)
  tab.click("Check the passage")
  tab
}

pub fn open_example() -> BrowserTab {
  tab = open_tab("/")
  tab.click("Try an example")
  tab
}

pub fn change_text(tab: BrowserTab, passage: Str) {
  tab.click("Edit text")
  tab.type("Results section", passage)
  tab.click("Check the passage")
}

pub fn open_first(passage: Str) -> BrowserTab {
  tab = open_with(passage)
  tab.click(css("#result-1"))
  tab
}

pub fn choose(tab: BrowserTab, method: Str) { tab.type("How was the p-value obtained?", method) }

// That of the result whose working is open.
pub fn status(tab: BrowserTab) -> Text { tab.texts(css("#working > header .verdict")).join("") }

// Those of all the underlined results, in order.
pub fn statuses(tab: BrowserTab) -> List<Text> {
  List.filled_by(
    tab.count(css(".mark")),
    at => tab.attribute(css("#result-{at + 1}"), "title") else "",
  )
}
