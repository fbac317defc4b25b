import test_tabs { BrowserTab, css }
import ../steps { open_with }

with test_tabs

// The area between a drawn shape's points and the foot of the box.
fn area(tab: BrowserTab, selector: Str) -> F64 {
  pairs = tab.attribute(css(selector), "points") else panic("there are no points")
  numbers = pairs.replace(",", " ").words().list().filter_map(word => word.to_float())
  var sum = 0.0
  for at in 2..numbers.size by 2 {
    sum += (numbers[at] - numbers[at - 2]) * (100.0 - (numbers[at + 1] + numbers[at - 1]) / 2.0)
  }

  sum
}

test "the shaded share of t's curve is the p-value, half on each side" {
  tab = open_with("t(54) = 1.79, p = .03")
  tab.click(css(".mark"))
  for tail in ["polygon:first-of-type", "polygon:nth-of-type(2)"] {
    expect (area(tab, ".plot {tail}") / area(tab, ".plot polyline")).is_near(0.079 / 2.0, 0.002)
  }
}

// Half a percent of this curve is beyond the box.
test "the shaded share of F's curve is the p-value" {
  tab = open_with("F(2, 81) = 0.84, p = .44")
  tab.click(css(".mark"))
  expect (area(tab, ".tail") / area(tab, ".plot polyline")).is_near(0.435, 0.005)
}

// The box runs from -5 to 5.
test "a negative t is marked on the left" {
  tab = open_with("t(54) = −4.00, p < .001")
  tab.click(css(".mark"))
  expect (tab.attribute(css(".marker"), "style") else "").replace(" ", "").contains("left:10%")
}
