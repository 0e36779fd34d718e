import test_tabs { BoundingBox, BrowserTab, css, open_tab }
import ./page_helpers { fact, metal_count, paint }

with test_tabs

const board = "#board"
const to_the_bottom = 9999.0

// A mouse or a finger. It aims at places on the screen, by where the grid was as the stroke began,
// and every step checks that the grid is still there.
type Hand { tab: BrowserTab, is_finger: Bool, grid: BoundingBox }

fn Hand.pressed(tab: BrowserTab, is_finger: Bool, column: F64, row: F64) -> Hand {
  hand = Hand { tab, is_finger, grid: tab.bounding_box(css(board)) }
  (x, y) = hand.place_of(column, row)
  if is_finger {
    tab.finger_down(css("main"), x, y)
  } else {
    tab.point_at(css("main"), x, y)
    tab.pointer_down()
  }

  hand.check()
  hand
}

fn Hand.slide_to(self, column: F64, row: F64) {
  (x, y) = @place_of(column, row)
  if @is_finger { @tab.finger_move(css("main"), x, y) } else { @tab.point_at(css("main"), x, y) }
  @check()
}

// This is measured on the whole page, since the tab would scroll the grid into view to aim at it.
fn Hand.place_of(self, column: F64, row: F64) -> (F64, F64) {
  (whole, cell) = (@tab.bounding_box(css("main")), @grid.width / 32.0)
  (@grid.x + column * cell - whole.x, @grid.y + row * cell - whole.y)
}

fn Hand.lift(self) {
  if @is_finger { @tab.finger_up() } else { @tab.pointer_up() }
  @check()
}

fn Hand.check(self) { expect @tab.bounding_box(css(board)) == @grid }

fn scroll_down(tab: BrowserTab, pixels: F64) {
  top = tab.bounding_box(css(board)).y
  tab.scroll_by(css("h1"), 0.0, pixels)
  expect tab.bounding_box(css(board)).y < top
}

test "the first box on an empty grid is the one that's dragged out, on a scrolled page" {
  tab = open_tab("/")
  (width, height, scroll, is_finger) = each((1024, 768, 100.0, false), (390, 800, 160.0, true))
  tab.resize(width, height)
  for choice in ["Clear", "Box"] { tab.click(choice) }
  scroll_down(tab, scroll)

  hand = Hand.pressed(tab, is_finger, 8.5, 4.5)
  hand.slide_to(23.5, 19.5)
  hand.lift()
  expect fact(tab, "Size") == "32.0 mm × 32.0 mm" and fact(tab, "Cells") == "256 of 4 mm²"
  expect tab.is_visible("Bends too far") and tab.texts(css(".over strong")) == ["2.14 mm"]
}

test "a first click that slips by a pixel paints one cell" {
  tab = open_tab("/")
  tab.resize(1024, 768)
  tab.click("Clear")
  scroll_down(tab, 100.0)

  hand = Hand.pressed(tab, false, 8.5, 4.5)
  hand.slide_to(8.5 + 32.0 / hand.grid.width, 4.5)
  hand.lift()
  expect metal_count(tab) == 1
}

test "a slow box erases all the metal, at the bottom of the page" {
  tab = open_tab("/")
  tab.resize(1920, 950)
  for choice in ["Box", "Erase"] { tab.click(choice) }
  scroll_down(tab, to_the_bottom)

  hand = Hand.pressed(tab, false, 6.5, 2.5)
  for row in 20..=29 { hand.slide_to(F64(row) - 3.5, F64(row) + 0.5) }
  hand.lift()
  expect metal_count(tab) == 0
}

// A wide window, one that's short, two columns, a tablet and a phone. The last two are touched.
const windows = [
  (1920, 950, false),
  (1280, 600, false),
  (1024, 768, false),
  (820, 1180, true),
  (390, 800, true),
]

// Scrolls until this row is the first in the window, or as far as the page goes, and drags out a
// box of 9 cells there. It stays in the window, since the tab would scroll to a point that's
// outside.
fn drag_box_at(tab: BrowserTab, is_finger: Bool, row: F64) {
  grid = tab.bounding_box(css(board))
  tab.scroll_by(css("main"), 0.0, grid.y + grid.height * row / 32.0)
  hand = Hand.pressed(tab, is_finger, 1.5, row + 0.5)
  for step in [1.0, 2.0] { hand.slide_to(1.5 + step, row + 0.5 + step) }
  hand.lift()
}

// Each of these strokes makes panels come, go or change their height.
test "no stroke moves the grid, in any window, however far it's scrolled" {
  set_time_limit(120s)
  tab = open_tab("/")
  ((width, height, is_finger), row) = (each(windows), each(0.0, 29.0))
  tab.resize(width, height)
  tab.click("Box")

  // A mouse's press applies this entry, and the stroke leaves the arm in pieces.
  tab.type("End load", "6000")
  drag_box_at(tab, is_finger, row)
  expect metal_count(tab) == 384 + 9

  tab.click("Clear")
  drag_box_at(tab, is_finger, row)
  expect metal_count(tab) == 9

  tab.click("Erase")
  drag_box_at(tab, is_finger, row)
  expect metal_count(tab) == 0
}

test "a stroke from the keyboard doesn't move the grid, whether it's finished or dropped" {
  set_time_limit(120s)
  tab = open_tab("/")
  (width, height, _) = each(windows)
  tab.resize(width, height)
  tab.click("Clear")
  tab.focus(css(board))
  tab.scroll_by(css("h1"), 0.0, 160.0)

  // It paints a cell, begins to erase it and gives up, and then does erase it.
  grid = tab.bounding_box(css(board))
  for key in ["space", "space", "e", "space", "escape", "space", "space"] {
    tab.press(key)
    expect tab.bounding_box(css(board)) == grid
  }

  expect metal_count(tab) == 0 and not tab.is_disabled("Undo")
}

test "the room that's left by erasing everything goes as the page is scrolled back up" {
  tab = open_tab("/")
  tab.resize(1920, 950)
  for choice in ["Box", "Erase"] { tab.click(choice) }
  top = tab.bounding_box(css(board))
  scroll_down(tab, to_the_bottom)
  paint(tab, (6, 2), (25, 29))

  for pixels in [-to_the_bottom, to_the_bottom] { tab.scroll_by(css("h1"), 0.0, pixels) }
  expect tab.bounding_box(css(board)) == top
}
