import test_tabs { BrowserTab, css }
import ../steps { open_with }

with test_tabs

// Reads a percentage from an element's style, to the nearest whole number.
fn percent(tab: BrowserTab, selector: Str, property: Str) -> F64? {
  style = try tab.attribute(css(selector), "style")
  value = try style.cut_text("{property}:").1
  (try value.cut('%').0.trim().to_float()).round()
}

// The printed .025 to .035 and the recomputed .0783 to .0799 take up the middle two thirds.
test "the two ranges of p are drawn to scale" {
  tab = open_with("t(54) = 1.79, p = .03")
  tab.click(css(".mark"))
  expect percent(tab, ".printed", "left") == 17.0 and percent(tab, ".printed", "width") == 12.0
  expect percent(tab, ".recomputed", "left") == 81.0 and percent(tab, ".recomputed", "width") == 2.0
  expect tab.texts(css(".tick")) == [".02", ".04", ".06", ".08"]
  expect percent(tab, ".tick:last-child", "left") == 83.0
}

// The line runs from a total of 143.5 to 147.5, and the band from 145.18 to 145.46.
test "an impossible average falls between two dots, and a possible one has its own" {
  tab = open_with("M = 5.19, n = 28")
  tab.click(css(".mark"))
  expect tab.count(css(".dot")) == 0
  tab.click("Yes, whole numbers")
  expect tab.texts(css(".dot b")) == ["5.1429", "5.1786", "5.2143", "5.2500"]
  expect percent(tab, ".shadow", "left") == 42.0 and percent(tab, ".shadow", "width") == 7.0
  expect tab.count(css(".fits")) == 0
  tab.type("Sample size", "27")
  expect tab.texts(css(".fits span")) == ["total 140"] and percent(tab, ".fits", "left") == 50.0
}
