import test_tabs { css, open_tab }
import ./page_helpers { begin_drag, enter, fact, metal_count, paint, point_at_cell }

with test_tabs

test "a shape is painted from nothing, and metal that's painted twice counts once" {
  tab = open_tab("/")
  tab.click("Erase")
  tab.click("Clear")
  expect tab.has_text(css(".results"), "There's no metal yet.") and tab.is_disabled("Clear")
  paint(tab, (5, 5), (5, 10))
  paint(tab, (5, 10), (8, 10))
  expect fact(tab, "Size") == "8.00 mm × 12.0 mm"
  expect fact(tab, "Cells") == "9 of 4 mm²" and fact(tab, "Area") == "36 mm²"
  expect tab.is_visible("rises 22.5°")
  tab.click("Mirror")
  expect tab.is_visible("falls 22.5°") and tab.has_text(css("#results"), "mm right")
}

test "a box is erased as it's dragged, and is one step to undo" {
  tab = open_tab("/")
  tab.click("Box")
  tab.click("Erase")
  begin_drag(tab, (10, 6), (21, 25))
  expect metal_count(tab) == 384 - 240
  point_at_cell(tab, 11, 8)
  tab.pointer_up()
  expect metal_count(tab) == 384 - 6
  tab.click("Undo")
  expect metal_count(tab) == 384 and tab.is_disabled("Undo")
  tab.click("Redo")
  expect metal_count(tab) == 384 - 6
}

test "the right button erases, and a stroke that changes nothing isn't a step" {
  tab = open_tab("/")
  paint(tab, (10, 10), (12, 12))
  expect tab.is_disabled("Undo")
  tab.right_click(css("#board"))
  expect metal_count(tab) == 383
}

test "moving the shape, even against the edge, changes no figure" {
  tab = open_tab("/")
  tab.click("Angle")
  figures = tab.texts(css("dd, .gauge"))
  tab.click("Move")
  paint(tab, (10, 10), (33, 11))
  expect tab.attribute(css(".balance"), "transform") == "translate(19 20)"
  expect tab.texts(css("dd, .gauge")) == figures
}

test "Escape or Undo drops a stroke that's under way, and nothing else" {
  tab = open_tab("/")
  tab.click("Angle")
  begin_drag(tab, (0, 0), (3, 0))
  expect metal_count(tab) == 324 and tab.is_visible("In pieces")
  tab.press(each("escape", "ctrl+z"))
  point_at_cell(tab, 4, 0)
  tab.pointer_up()
  expect metal_count(tab) == 320
}

test "a second finger is ignored, and an interrupted touch leaves nothing" {
  tab = open_tab("/")
  tab.finger_down(css("#board"), 1.5, 1.5)
  tab.finger_down(css("#board"), 30.5, 1.5, finger: 2)
  tab.finger_move(css("#board"), 30.5, 9.5, finger: 2)
  tab.finger_up(finger: 2)
  tab.finger_move(css("#board"), 1.5, 4.5)
  expect metal_count(tab) == 388
  tab.cancel_touch()
  expect metal_count(tab) == 384
}

test "a palm that the browser rejects doesn't take the stroke with it" {
  tab = open_tab("/")
  begin_drag(tab, (1, 1), (5, 1))
  tab.finger_down(css("#board"), 30.5, 30.5)
  tab.cancel_touch()
  tab.pointer_up()
  expect metal_count(tab) == 389
}

type Stray = press | slide | slide_off | lift | reject

test "nothing that another pointer does changes a stroke" {
  set_time_limit(120s)
  strays = [each(Stray.all), each(Stray.all)]
  tab = open_tab("/")
  begin_drag(tab, (1, 1), (1, 1))
  var is_down = false
  for at, stray in strays {
    if not is_down { tab.finger_down(css("#board"), 30.5, 30.5) }
    match stray {
      :press => {}
      :slide => tab.finger_move(css("#board"), 28.5, F64(at) + 20.5)
      :slide_off => tab.finger_move(css("#board"), 33.0, F64(at) + 20.5)
      :lift => tab.finger_up()
      :reject => tab.cancel_touch()
    }

    is_down = stray is not (:lift | :reject)
    point_at_cell(tab, 2 + at, 1)
    expect metal_count(tab) == 386 + at
  }

  // It's saved whole, as one step.
  tab.pointer_up()
  expect metal_count(tab) == 385 + strays.size
  if is_down { tab.finger_up() }
  tab.click("Undo")
  expect metal_count(tab) == 384 and tab.is_disabled("Undo")
}

test "the keyboard paints a stroke and moves the shape" {
  tab = open_tab("/")
  tab.click("Clear")
  tab.focus(css("#board"))
  for key in ["space", "right", "right", "space", "down", "shift+up"] { tab.press(key) }
  expect metal_count(tab) == 3
  expect tab.attribute(css(".balance"), "transform") == "translate(17.5 15.5)"

  // A stroke that's left open goes when the focus does.
  tab.press("space")
  expect metal_count(tab) == 4
  tab.focus("Length")
  expect metal_count(tab) == 3
}

// Row 21's far edge is half way from the middle of the bar to its base.
test "pointing at a cell gives its stress and its work" {
  tab = open_tab("/")
  point_at_cell(tab, 9, 21)
  expect tab.texts(css(".reading"))
    == ["This cell: up to 9.77 MPa of compression at the wall, and 0.632 × the average work."]
  point_at_cell(tab, 1, 21)
  expect tab.has_text(css(".reading"), "Drag on the grid")
}

// It's exactly 0.3625 in from the base, half way between two readings.
test "the balance point reads the same all the way down the grid, and across it" {
  set_time_limit(120s)
  tab = open_tab("/")
  for choice in ["Clear", "Inch"] { tab.click(choice) }
  enter(tab, "Cell size", "0.125")
  paint(tab, (0, 0), (6, 0))
  paint(tab, (0, 1), (0, 3))
  from_base = fact(tab, "Balance, from base")
  expect fact(tab, "Balance, from left") == "0.325 in" and from_base is "0.362 in" | "0.363 in"

  for key in List.filled(28, "shift+down") + List.filled(25, "shift+right") {
    tab.press_in(css("#board"), key)
    expect fact(tab, "Balance, from left") == "0.325 in"
    expect fact(tab, "Balance, from base") == from_base
  }

  expect tab.count(css(".cells [x='31'][y='28'], .cells [x='25'][y='31']")) == 2
}
