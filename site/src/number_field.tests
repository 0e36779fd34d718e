import test_tabs { BrowserTab, css, open_tab, role }
import ./page_helpers { enter, hatched_count, paint }

with test_tabs

const length_range = "Length has to be from 1 to 20,000 mm (0.04 to 787 in)."
const target_range = "Target weight has to be from 0.001 to 10,000 kg (0.0023 to 22,046 lb)."

// A field's own message, and any notice of Stet's, without its button.
fn messages_in(tab: BrowserTab) -> List<Text> {
  tab.texts(role(:alert)).map(text => text.replace(" Dismiss", ""))
}

test "an entry that's out of range is refused, with the reason" {
  tab = open_tab("/")
  enter(tab, "Length", each("0", "-5", "20001", "99999999999999999999999"))
  expect tab.texts(role(:alert)).has(length_range)
  expect tab.value("Length") == "400"
  enter(tab, "Length", "20000")
  expect tab.count(css(".refusal")) == 0
}

test "each field refuses an entry that's just out of its range, and keeps its figure" {
  tab = open_tab("/")
  (field, entry, before, range) = each(
    ("Cell size", "50.001", "2", "0.01 to 50 mm (0.0004 to 1.96 in)"),
    ("End load", "0.009", "600", "0.01 to 1,000,000 N (0.003 to 224,808 lbf)"),
    ("Stress limit", "5001", "110", "0.1 to 5,000 MPa (0.015 to 725 ksi)"),
    ("Deflection limit", "0.0009", "1", "0.001 to 1,000 mm (0.00004 to 39.3 in)"),
  )
  figures = tab.texts(css("dd, .gauge"))
  enter(tab, field, entry)
  expect messages_in(tab) == ["{field} has to be from {range}."]
  expect tab.value(field) == before and tab.texts(css("dd, .gauge")) == figures
}

test "a field that's left blank or garbled gets its number back" {
  tab = open_tab("/")
  tab.type("End load", each("", "heavy"))
  tab.press("tab")
  expect tab.value("End load") == "600" and tab.is_visible("19.5 MPa")
}

test "a refusal goes once the old figure is entered, and only a target gives its range for a word" {
  tab = open_tab("/")
  enter(tab, "Length", "0")
  expect messages_in(tab) == [length_range]
  enter(tab, "Length", "400")
  expect messages_in(tab) == []
  enter(tab, "Length", "light")
  expect messages_in(tab) == ["Length: This isn't valid."]

  tab.reload()
  enter(tab, "Target weight", "light")
  expect messages_in(tab) == [target_range, "Target weight: This isn't valid."]
}

test "a word or a blank leaves a length's refusal as it was, and a blank stays while it has the focus" {
  tab = open_tab("/")
  enter(tab, "Length", "0")
  enter(tab, "Length", "light")
  expect messages_in(tab) == [length_range, "Length: This isn't valid."]
  enter(tab, "Length", "")
  expect messages_in(tab) == [length_range] and tab.value("Length") == ""
}

test "a target's refusal is still there after its panel has gone and come back" {
  tab = open_tab("/")
  enter(tab, "Target weight", "0")
  tab.click("Clear")
  expect messages_in(tab) == []
  tab.click("Undo")
  expect messages_in(tab) == [target_range]
}

test "the six digits that are shown, typed over themselves, change a length but not a target" {
  tab = open_tab("/")
  enter(tab, "Target weight", "1.296")
  tab.click("Inch")
  expect tab.value("Target weight") == "2.85719"
  enter(tab, "Target weight", "2.85719")
  expect hatched_count(tab) == 84 and tab.has_text(css("#standing"), "exactly at the target")
  enter(tab, "Target weight", "2.857190")
  expect hatched_count(tab) == 88

  expect tab.value("Length") == "15.748"
  enter(tab, "Length", "15.748")
  tab.click("Metric")
  expect tab.value("Length") == "399.999"
}

// The field shows six digits, so the entry is the same text that was already there.
test "a figure that's typed over its own rounded form is taken as it's typed" {
  set_time_limit(120s)
  tab = open_tab("/")
  for choice in ["Clear", "Box", "Inch"] { tab.click(choice) }
  paint(tab, (3, 3), (10, 10))
  figures = [
    ("Deflection limit", "0.25", none),
    ("Cell size", "0.125", some("0.12499999")),
    ("Length", "10", some("10.000001")),
    ("End load", "250", some("250.0001")),
    ("Stress limit", "15", some("14.999999")),
  ]
  for (field, exact, _) in figures { enter(tab, field, exact) }

  key = each("enter", "tab")
  for (field, exact, worse) in figures {
    enter(tab, field, worse else continue)
    tab.focus("Material")
    expect tab.is_visible("Overstressed") and tab.value(field) == exact
    tab.type(field, exact)
    tab.press(key)
    expect tab.is_visible("Within limits")
  }
}
