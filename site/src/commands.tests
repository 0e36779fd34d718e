import test_tabs { BrowserTab, open_tab }
import ./page_helpers { fact }

with test_tabs

// The tool and the ink that are chosen.
fn chosen_in(tab: BrowserTab) -> List<Str> {
  choices = ["Brush", "Box", "Oval", "Move", "Metal", "Erase", "Keep"]
  choices.filter(choice => tab.attribute(choice, "aria-pressed") == "true")
}

test "shortcuts work, but not from inside a field" {
  tab = open_tab("/")
  tab.press("t")
  expect tab.is_visible("upright")
  tab.press_in("Length", "t")
  expect tab.is_visible("upright")
}

test "a key chooses each tool, and choosing an ink puts Move down" {
  tab = open_tab("/")
  for (key, tool) in [("r", "Box"), ("o", "Oval"), ("v", "Move"), ("b", "Brush")] {
    tab.press(key)
    expect chosen_in(tab) == [tool, "Metal"]
  }

  for (key, ink) in [("k", "Keep"), ("e", "Erase"), ("m", "Metal")] {
    tab.press("v")
    expect chosen_in(tab).has("Move")
    tab.press(key)
    expect chosen_in(tab) == ["Brush", ink]
  }
}

test "keys mirror the shape, undo that and redo it" {
  tab = open_tab("/")
  tab.click("Angle")
  expect fact(tab, "Drift") == "0.509 mm left"
  for (key, side) in [("f", "right"), ("ctrl+z", "left"), ("ctrl+shift+z", "right")] {
    tab.press(key)
    expect fact(tab, "Drift") == "0.509 mm {side}"
  }
}
