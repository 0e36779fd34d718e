import test_tabs { css, open_tab }
import ./page_helpers { enter }

with test_tabs

test "the line about yield only warns of a limit that's above it" {
  tab = open_tab("/")
  enter(tab, "Stress limit", "276")
  expect tab.texts(css(".yield")) == ["This metal yields at about 276 MPa."]
  enter(tab, "Stress limit", "276.001")
  expect tab.texts(css(".yield")) == ["It bends for good at 276 MPa, under your limit."]
  tab.click("Inch")
  expect tab.texts(css(".yield")) == ["It bends for good at 40.0 ksi, under your limit."]
}
