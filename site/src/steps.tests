// Steps that the page tests share.
import test_tabs { BrowserTab, open_tab }

pub fn open_with(passage: Str) -> BrowserTab {
  tab = open_tab("/")
  tab.type("Results section", passage)
  tab.click("Check the passage")
  tab
}

pub fn open_example() -> BrowserTab {
  tab = open_tab("/")
  tab.click("Try an example")
  tab
}

pub fn change_text(tab: BrowserTab, passage: Str) {
  tab.click("Edit text")
  tab.type("Results section", passage)
  tab.click("Check the passage")
}
