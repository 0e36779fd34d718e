import test_tabs { css, open_tab }
import ./page_helpers { facts_in }

with test_tabs

test "the page opens on a solid bar, with the handbook's figures" {
  tab = open_tab("/")
  expect tab.count(css(".cells rect")) == 384
  expect facts_in(tab, "#properties") == [
    "Size: 32.0 mm × 48.0 mm",
    "Cells: 384 of 4 mm²",
    "Area: 1,536 mm²",
    "Balance, from left: 16.0 mm",
    "Balance, from base: 24.0 mm",
    "I, strong axis: 294,912 mm⁴",
    "I, weak axis: 131,072 mm⁴",
    "Strong axis: level",
  ]
  expect tab.count(css(".neutral")) == 0
}

// A 16 × 56 leg and a 24 × 16 foot have Ixx = 349,867, Iyy = 145,067 and Ixy = 107,520 mm⁴.
test "an angle has its balance point off center, and tilted axes" {
  tab = open_tab("/")
  tab.click("Angle")
  expect facts_in(tab, "#properties") == [
    "Size: 40.0 mm × 56.0 mm",
    "Cells: 320 of 4 mm²",
    "Area: 1,280 mm²",
    "Balance, from left: 14.0 mm",
    "Balance, from base: 22.0 mm",
    "I, strong axis: 395,947 mm⁴",
    "I, weak axis: 98,987 mm⁴",
    "Strong axis: rises 23.2°",
  ]
  expect tab.attribute(css(".balance"), "transform") == "translate(13 19)"
  expect tab.attribute(css(".strong"), "transform") == "translate(13 19) rotate(-23.2)"
  expect tab.attribute(css(".weak"), "transform") == "translate(13 19) rotate(-113.2)"
  expect tab.attribute(css(".neutral"), "transform") == "translate(13 19) rotate(-143.46)"
}

test "a round bar has no strong axis to draw" {
  tab = open_tab("/")
  tab.click("Round")
  expect tab.is_visible("all are equal") and tab.count(css(".strong")) == 0
}

test "the top is in tension and the bottom in compression, and the middle does least work" {
  tab = open_tab("/")
  expect tab.attribute(css(".cells [x='8'][y='4']"), "fill") == "rgb(224 72 28)"
  expect tab.attribute(css(".cells [x='8'][y='27']"), "fill") == "rgb(30 104 214)"
  expect tab.texts(css(".legend span")) == ["Compression 19.5 MPa", "Tension 19.5 MPa"]

  tab.click("Work for weight")
  expect tab.attribute(css(".cells [x='8'][y='27']"), "fill") == "rgb(252 236 140)"
  expect tab.attribute(css(".cells [x='8'][y='15']"), "fill") == "rgb(93 84 150)"
  expect tab.texts(css(".legend span")) == ["Idle", "2.76 × the average cell's work"]
}

test "the page fits a phone and a tablet" {
  tab = open_tab("/")
  tab.resize(each(360, 820), 800)
  expect not tab.overflows_horizontally(css("html"))
}

test "random use never breaks the page" {
  set_time_limit(120s)
  open_tab("/").run_random_steps(60)
}

test "on a phone, the board comes first and has the whole width" {
  tab = open_tab("/")
  tab.resize(390, 800)
  board = tab.bounding_box(css("#board"))
  expect board.width > 320.0 and board.y < 300.0
}
