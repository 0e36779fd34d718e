import test_tabs { css, open_tab }
import ./page_helpers { enter }

// The angle drifts 0.509 mm left and sags 0.701 mm, and its limit of 1 mm is drawn 18 units long.
test "the arm's end is drawn where it moves to, and never out of the picture" with test_tabs {
  tab = open_tab("/")
  tab.click("Angle")
  expect tab.attribute(css(".travel"), "d") == "M0 0L-9.2 12.6"
  expect tab.attribute(css(".face"), "transform")?.starts_with("translate(198.8 38.6)") == true
  expect tab.count(css(".top")) == 20 and tab.count(css(".flank")) == 28

  tab.click("Bar")
  enter(tab, "End load", "90000")
  expect tab.attribute(css(".moved"), "cy") == "42"
}
