import test_tabs { BrowserTab, css, open_tab }
import ./page_helpers { enter, facts_in }

with test_tabs

fn passes_through(tab: BrowserTab, name: Str, x: F64, y: F64) -> Bool {
  points = tab.attribute(css("#rose .{name}"), "points") else return false
  points.split(' ').any(point => {
    (across, some(down)) = point.cut(',') else return false
    across.to_float() == x and down.to_float() == y
  })
}

// The bar's 3EI/L³ is 954 N/mm downward, and (16/24)² of that sideways. The tube has 56.6% of it.
test "the rose shows the bar's stiffness, and the lightened one's on the same scale" {
  tab = open_tab("/")
  enter(tab, "Deflection limit", "2")
  expect facts_in(tab, "#rose") == ["Pushed straight down: 954 N/mm"]
  expect tab.has_text(css("#rose"), "for bending alone")
  expect passes_through(tab, "drawn", 0.0, 100.0) and passes_through(tab, "drawn", 44.4, 0.0)
  expect passes_through(tab, "after", 0.0, 56.6)

  tab.type("Direction of push", "-90")
  expect facts_in(tab, "#rose") == ["Pushed straight left: 424 N/mm"]
  expect tab.attribute(css("#rose .tip"), "cx") == "-44.4"
}

test "an angle is stiffest when it's pushed 23° to the right of down" {
  tab = open_tab("/")
  tab.click("Angle")
  tab.type("Direction of push", "23")
  expect facts_in(tab, "#rose") == ["Pushed 23° right of down: 1,281 N/mm"]
  expect passes_through(tab, "drawn", 39.4, 91.9)
}
