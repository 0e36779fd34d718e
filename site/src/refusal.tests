import test_tabs { BrowserTab, css, open_tab, role, wait }
import ./page_helpers { hatched_count, metal_count, remove_button }
import ./setting { Setting }

with test_tabs

const height = 800

fn open_window(is_phone: Bool) -> BrowserTab {
  tab = open_tab("/")
  tab.resize(if is_phone { 390 } else { 1280 }, height)
  tab
}

fn press_remove(tab: BrowserTab, is_phone: Bool) {
  wait(1s)  // Or it would be the second half of a double click.
  if is_phone {
    tab.finger_down(remove_button, 10.0, 10.0)
    tab.finger_up()
  } else {
    // The target's message pushes the button down, so the mouse follows it, and can't just miss.
    tab.scroll_by(css("main"), 0.0, F64(height))
    tab.point_at(remove_button, 10.0, 10.0)
    tab.pointer_down()
    tab.point_at(remove_button, 10.0, 10.0)
    tab.pointer_up()
  }
}

fn fields_in(tab: BrowserTab) -> List<Text> {
  labels = Setting.all.map(setting => "{setting.label}") + ["Target weight"]
  expect tab.count(css("input:not([type=range])")) == labels.size
  labels
}

test "whatever is refused, in any field, that press of Remove takes nothing and shows why" {
  set_time_limit(120s)
  is_phone = each(false, true)
  tab = open_window(is_phone)
  field = each(fields_in(tab))
  for entry in ["heavy", "1,500", "1e300", "0"] {
    tab.type(field, entry)
    press_remove(tab, is_phone)
    expect metal_count(tab) == 384 and hatched_count(tab) == 220
    expect tab.bounding_boxes(css("[role=alert]", showing: field))
      .all(box => box.y >= 0.0 and box.y + box.height <= F64(height))
  }

  press_remove(tab, is_phone)
  expect metal_count(tab) == 164
}

test "a field that's been emptied doesn't stop Remove" {
  set_time_limit(120s)
  is_phone = each(false, true)
  tab = open_window(is_phone)
  tab.type(each(fields_in(tab)), if is_phone { "" } else { " " })
  press_remove(tab, is_phone)
  expect metal_count(tab) == 164 and tab.count(role(:alert)) == 0
}
