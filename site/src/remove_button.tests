import test_tabs { BrowserTab, css, open_tab, role, wait }
import ./page_helpers {
  begin_drag, click_by_hand, enter, hatched_count, hatching, metal_count, remove_button,
}
import ./setting { Setting }

with test_tabs

// Says whether the board draws metal at each of the hatched cells.
fn metal_under(tab: BrowserTab, path: Str) -> List<Bool> {
  path.split('z').list().filter_map(square => {
    (column, row) = (try (try square.strip_prefix("M")).strip_suffix("h1v1h-1")).cut(' ')
    tab.count(css(".cells [x='{column}'][y='{try row}']")) == 1
  })
}

test "Remove takes just the hatched cells, after another tab has changed the drawing and the job" {
  (tab, other) = (open_tab("/"), open_tab("/"))
  tab.type("How much to remove", "9")
  tab.click("Stress")  // The slider switched to a preview, which leaves the hatched metal out.
  stale = hatching(tab)
  other.click("Angle")
  enter(other, "End load", "650")
  (path, count) = (hatching(tab), hatched_count(tab))
  expect path != stale and count >= 9 and metal_under(tab, path) == List.filled(count, true)

  tab.click("Remove {count} cells")
  expect metal_under(tab, path) == List.filled(count, false) and metal_count(tab) == 320 - count
  expect metal_count(other) == 320 - count and other.is_visible("Within limits")
}

// One hand could hold a stroke open while the other pressed Enter on the button.
test "Remove takes nothing during a stroke, when nothing is hatched" {
  tab = open_tab("/")
  begin_drag(tab, (7, 4), (7, 5))
  expect hatched_count(tab) == 0 and tab.is_disabled(remove_button)
  tab.pointer_up()
  expect metal_count(tab) == 386 and not tab.is_disabled(remove_button)
}

// The board loses the focus, which drops the stroke, so the button is enabled by the time it's let
// go.
test "a press of Remove that ends a keyboard's stroke takes nothing" {
  tab = open_tab("/")
  tab.resize(1280, 1200)
  tab.press_in(css("#board"), "space")
  expect hatched_count(tab) == 0

  (panel, button) = (tab.bounding_box(css("#lighten")), tab.bounding_box(remove_button))
  tab.point_at(css("#lighten"), button.x - panel.x + 10.0, button.y - panel.y + 10.0)
  tab.pointer_down()
  tab.pointer_up()
  expect metal_count(tab) == 384 and hatched_count(tab) == 220
}

test "the keyboard takes the cut that's shown, even after a pointer was dragged off Remove" {
  tab = open_tab("/")
  tab.resize(1280, 1200)
  tab.point_at(remove_button, 10.0, 10.0)
  tab.pointer_down()
  tab.point_at(css("h1"), 10.0, 10.0)
  tab.pointer_up()
  enter(tab, "Deflection limit", "2.5")
  tab.press_in(remove_button, each("enter", "space"))
  expect metal_count(tab) == 384 - 240
}

test "a click that also applies a new limit shows the new cut, and the next click takes it" {
  tab = open_tab("/")
  tab.click("Cut anywhere")
  before = hatched_count(tab)
  tab.type("Deflection limit", "3")
  tab.click("Remove {before} cells")
  (path, count) = (hatching(tab), hatched_count(tab))
  expect metal_count(tab) == 384 and tab.value("Deflection limit") == "3" and count > before

  wait(1s)
  tab.click("Remove {count} cells")
  expect metal_under(tab, path) == List.filled(count, false) and metal_count(tab) == 384 - count
}

test "a click that applies an entry still removes the cut, if the hatching stays as it was" {
  tab = open_tab("/")
  tab.click("Cut anywhere")
  count = hatched_count(tab)
  tab.type("Stress limit", "120")
  tab.click("Remove {count} cells")
  expect metal_count(tab) == 384 - count and tab.value("Stress limit") == "120"
}

test "whichever entry a press of Remove applies, it takes the cells hatched before it, or none" {
  set_time_limit(120s)
  tab = open_tab("/")
  (setting, changes_hatching) = (each(Setting.all), each(false, true))
  amount = tab.value(setting.label).to_float() else panic("it's a number")
  factor = if not changes_hatching { 1.0001 } else if setting == :stress_limit { 0.2 } else { 1.1 }
  (path, count) = (hatching(tab), hatched_count(tab))

  tab.type(setting.label, (amount * factor).to_fixed(4))
  if each(true, false) { tab.tap(remove_button) } else { click_by_hand(tab, remove_button) }
  expect tab.value(setting.label).to_float() is some(entry) and entry.is_near(amount * factor, 1e-6)
  if changes_hatching {
    expect metal_count(tab) == 384 and hatched_count(tab) > 0 and hatching(tab) != path
  } else {
    expect metal_count(tab) == 384 - count
  }
}

test "a press of Remove that applies a target takes the cells hatched before it, or none" {
  tab = open_tab("/")
  (weight, remaining, hatched) = each(("1.4", 384, 60), ("2", 384, 0), ("0.71", 164, 0))
  tab.type("Target weight", weight)
  if each(true, false) { tab.tap(remove_button) } else { click_by_hand(tab, remove_button) }
  expect tab.value("Target weight") == weight
    and metal_count(tab) == remaining
    and hatched_count(tab) == hatched
}

test "a click on Remove that has an entry refused takes nothing, and the next takes the cut" {
  tab = open_tab("/")
  (field, entry, before, refusal) = each(
    ("End load", "1,500", "600", "End load: That could be two numbers."),
    ("Length", "0", "400", "Length has to be from 1 to 20,000 mm"),
    ("Deflection limit", "1/16", "1", "Deflection limit: This isn't valid."),
  )
  tab.type(field, entry)
  tab.click("Remove 220 cells")
  expect metal_count(tab) == 384 and hatched_count(tab) == 220 and tab.value(field) == before
  expect tab.has_text(role(:alert), refusal)

  wait(1s)
  tab.click("Remove 220 cells")
  expect metal_count(tab) == 164
}

test "an entry that Enter has had refused doesn't stop Remove" {
  tab = open_tab("/")
  enter(tab, "End load", each("0", "1,500"))
  expect tab.has_text(role(:alert), "End load")
  tab.click("Remove 220 cells")
  expect metal_count(tab) == 164
}

const height = 800

fn open_window(is_phone: Bool) -> BrowserTab {
  tab = open_tab("/")
  tab.resize(if is_phone { 390 } else { 1280 }, height)
  tab
}

fn press_remove(tab: BrowserTab, is_phone: Bool) {
  wait(1s)  // Or it would be the second half of a double click.
  if is_phone {
    tab.finger_down(remove_button, 10.0, 10.0)
    tab.finger_up()
  } else {
    // The target's message pushes the button down, so the mouse follows it, and can't just miss.
    tab.scroll_by(css("main"), 0.0, F64(height))
    tab.point_at(remove_button, 10.0, 10.0)
    tab.pointer_down()
    tab.point_at(remove_button, 10.0, 10.0)
    tab.pointer_up()
  }
}

fn fields_in(tab: BrowserTab) -> List<Text> {
  labels = Setting.all.map(setting => "{setting.label}") + ["Target weight"]
  expect tab.count(css("input:not([type=range])")) == labels.size
  labels
}

test "whatever is refused, in any field, that press of Remove takes nothing and shows why" {
  set_time_limit(120s)
  is_phone = each(false, true)
  tab = open_window(is_phone)
  field = each(fields_in(tab))
  for entry in ["heavy", "1,500", "1e300", "0"] {
    tab.type(field, entry)
    press_remove(tab, is_phone)
    expect metal_count(tab) == 384 and hatched_count(tab) == 220
    expect tab.bounding_boxes(css("[role=alert]", showing: field))
      .all(box => box.y >= 0.0 and box.y + box.height <= F64(height))
  }

  press_remove(tab, is_phone)
  expect metal_count(tab) == 164
}

test "a field that's been emptied doesn't stop Remove" {
  set_time_limit(120s)
  is_phone = each(false, true)
  tab = open_window(is_phone)
  tab.type(each(fields_in(tab)), if is_phone { "" } else { " " })
  press_remove(tab, is_phone)
  expect metal_count(tab) == 164 and tab.count(role(:alert)) == 0
}
