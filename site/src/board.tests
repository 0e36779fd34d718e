import test_tabs { BoundingBox, BrowserTab, css, open_tab }
import ./page_helpers { metal_count }

with test_tabs

const board = "#board"
const to_the_bottom = 9999.0

// A mouse or a finger. It aims at places on the screen, by where the grid was as the stroke began,
// and every step checks that the grid is still there.
type Hand { tab: BrowserTab, is_finger: Bool, grid: BoundingBox }

fn Hand.pressed(tab: BrowserTab, is_finger: Bool, column: F64, row: F64) -> Hand {
  hand = Hand { tab, is_finger, grid: tab.bounding_box(css(board)) }
  if is_finger {
    tab.finger_down(css(board), column, row)
  } else {
    tab.point_at(css(board), column, row)
    tab.pointer_down()
  }

  hand.check()
  hand
}

fn Hand.slide_to(self, column: F64, row: F64) {
  if @is_finger {
    @tab.finger_move(css(board), column, row)
  } else {
    @tab.point_at(css(board), column, row)
  }

  @check()
}

fn Hand.lift(self) {
  if @is_finger { @tab.finger_up() } else { @tab.pointer_up() }
  @check()
}

fn Hand.check(self) { expect @tab.bounding_box(css(board)) == @grid }

fn scroll_down(tab: BrowserTab, pixels: F64) {
  top = tab.bounding_box(css(board)).y
  tab.scroll_by(css("h1"), 0.0, pixels)
  expect tab.bounding_box(css(board)).y < top
}

test "the first box on an empty grid is the one that's dragged out, on a scrolled page" {
  tab = open_tab("/")
  (width, height, scroll, is_finger) = each((1024, 768, 100.0, false), (390, 800, 160.0, true))
  tab.resize(width, height)
  for choice in ["Clear", "Box"] { tab.click(choice) }
  scroll_down(tab, scroll)

  hand = Hand.pressed(tab, is_finger, 8.5, 4.5)
  hand.slide_to(23.5, 19.5)
  hand.lift()
  expect tab.texts(css("#properties dd"))[..2] == ["32.0 mm × 32.0 mm", "256 of 4 mm²"]
  expect tab.is_visible("Bends too far") and tab.texts(css(".over strong")) == ["2.14 mm"]
}

test "a first click that slips by a pixel paints one cell" {
  tab = open_tab("/")
  tab.resize(1024, 768)
  tab.click("Clear")
  scroll_down(tab, 100.0)

  hand = Hand.pressed(tab, false, 8.5, 4.5)
  hand.slide_to(8.5 + 32.0 / hand.grid.width, 4.5)
  hand.lift()
  expect metal_count(tab) == 1
}

test "a slow box erases all the metal, at the bottom of the page" {
  tab = open_tab("/")
  tab.resize(1920, 950)
  for choice in ["Box", "Erase"] { tab.click(choice) }
  scroll_down(tab, to_the_bottom)

  hand = Hand.pressed(tab, false, 6.5, 2.5)
  for row in 20..=29 { hand.slide_to(F64(row) - 3.5, F64(row) + 0.5) }
  hand.lift()
  expect metal_count(tab) == 0
}

// A wide window, one that's short, two columns, a tablet and a phone. The last two are touched.
const windows = [
  (1920, 950, false),
  (1280, 600, false),
  (1024, 768, false),
  (820, 1180, true),
  (390, 800, true),
]

// Each of these makes panels come, go or change their height, as it begins, goes on or ends.
table Upheaval   | choices: List<Text> | cells_left: Int {
  first_metal    | ["Clear", "Box"]    | 1024
  last_metal     | ["Box", "Erase"]    | 0
  after_an_entry | ["Box", "Keep"]     | 384
}

test "no stroke moves the grid, in any window, however far it's scrolled" {
  set_time_limit(120s)
  tab = open_tab("/")
  ((width, height, is_finger), upheaval) = (each(windows), each(Upheaval.all))
  tab.resize(width, height)
  for choice in upheaval.choices { tab.click(choice) }
  if upheaval == :after_an_entry { tab.type("End load", "6000") }

  // The stroke begins at a corner that's in the window, and goes to the opposite one.
  tab.scroll_by(css("h1"), 0.0, -to_the_bottom)
  grid = tab.bounding_box(css(board))
  (scroll, from, to) = each((60.0, 0.5, 31.5), (grid.y + grid.height - 60.0, 31.5, 0.5))
  tab.scroll_by(css("h1"), 0.0, scroll)

  hand = Hand.pressed(tab, is_finger, from, from)
  for place in [16.5, to] { hand.slide_to(place, place) }
  hand.lift()
  expect metal_count(tab) == upheaval.cells_left
}

test "a stroke from the keyboard doesn't move the grid, whether it's finished or dropped" {
  set_time_limit(120s)
  tab = open_tab("/")
  (width, height, _) = each(windows)
  tab.resize(width, height)
  tab.click("Clear")
  tab.focus(css(board))
  tab.scroll_by(css("h1"), 0.0, 160.0)

  // It paints a cell, begins to erase it and gives up, and then does erase it.
  grid = tab.bounding_box(css(board))
  for key in ["space", "space", "e", "space", "escape", "space", "space"] {
    tab.press(key)
    expect tab.bounding_box(css(board)) == grid
  }

  expect metal_count(tab) == 0 and not tab.is_disabled("Undo")
}
