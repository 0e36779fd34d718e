import test_tabs { BrowserTab, css, open_tab }
import ./page_helpers { advice_in, comparison_in, enter, hatched_count, hatching, metal_count }

with test_tabs

const field = "Target weight"
const slider = "How much to remove"

fn bar_with_target(weight: Str) -> BrowserTab {
  tab = open_tab("/")
  enter(tab, field, weight)
  tab
}

fn standing_in(tab: BrowserTab) -> Text { tab.texts(css("#standing")).join("") }

fn refusals_in(tab: BrowserTab) -> List<Text> { tab.texts(css("#lighten [role=alert]")) }

test "a target hatches the first position of the slider that meets it" {
  tab = open_tab("/")
  expect tab.value(field) == "" and hatched_count(tab) == 220
  expect standing_in(tab) == "Enter a weight to hatch just enough to meet it."
  tab.type(slider, "15")
  fifteenth = hatching(tab)
  tab.type(slider, "40")

  enter(tab, field, "1.4")
  expect hatched_count(tab) == 60 and hatching(tab) == fifteenth and tab.value(slider) == "15"
  expect comparison_in(tab)[..3] == ["Weight", "1.66 kg", "1.40 kg"]
  expect comparison_in(tab)[4..7] == ["Deflection", "0.638 mm", "0.668 mm"]
  expect standing_in(tab) == "After the cut, the arm is 0.00032 kg under the target."
  expect tab.texts(css(".gauge strong"))[0] == "0.638 mm"
  expect tab.texts(css("#results dd"))[1] == "1.66 kg"
  expect metal_count(tab) == 324  // The slider switched to the preview.
}

test "an arm that's exactly at the target meets it, after a cut or as drawn" {
  tab = bar_with_target("1.296")
  expect hatched_count(tab) == 84
  expect standing_in(tab) == "After the cut, the arm is exactly at the target."
  enter(tab, field, "1.65888")
  expect hatched_count(tab) == 0
  expect standing_in(tab) == "The arm is light enough. It's exactly at the target."
}

test "the hatching follows the target through a change of length or method" {
  tab = bar_with_target("1.4")
  enter(tab, "Length", "420")
  expect hatched_count(tab) == 76
  enter(tab, "Length", "400")
  tab.click("Cut anywhere")
  expect hatched_count(tab) == 60
}

test "Remove leaves an arm that's light enough, and Undo brings back the hatching" {
  tab = bar_with_target("1.4")
  tab.click("Remove 60 cells")
  expect metal_count(tab) == 324 and hatched_count(tab) == 0 and advice_in(tab) == ""
  expect standing_in(tab) == "The arm is light enough. It's 0.00032 kg under the target."
  expect comparison_in(tab)[..3] == ["Weight", "1.66 kg", "1.40 kg"]
  tab.click("Undo")
  expect metal_count(tab) == 384 and hatched_count(tab) == 60
}

test "a shape that's light enough gets no hatching until the field is emptied" {
  tab = open_tab("/")
  tab.type(slider, "3")
  enter(tab, field, "1.4")
  tab.click("Tube")
  expect hatched_count(tab) == 0 and tab.value(field) == "1.4" and advice_in(tab) == ""
  expect standing_in(tab) == "The arm is light enough. It's 0.0867 kg under the target."
  enter(tab, field, each("", " "))
  expect hatched_count(tab) == 136 and refusals_in(tab) == []
}

test "the target is saved with the design, and switching units doesn't change it" {
  tab = bar_with_target("1.4")
  tab.reload()
  expect tab.value(field) == "1.4" and hatched_count(tab) == 60
  tab.click("Inch")
  expect tab.value(field) == "3.08647" and hatched_count(tab) == 60
  expect tab.texts(css("#unit-target")) == ["lb"]
  expect standing_in(tab) == "After the cut, the arm is 0.000705 lb under the target."
  enter(tab, field, "2.9")
  expect hatched_count(tab) == 80
}

test "moving the slider empties the field, for good" {
  tab = bar_with_target("1.4")
  tab.type(slider, "21")
  expect tab.value(field) == "" and hatched_count(tab) == 84
  tab.reload()
  expect tab.value(field) == "" and hatched_count(tab) == 220
}

const range = "Target weight has to be from 0.001 to 10,000 kg (0.0023 to 22,046 lb)."

test "anything but a weight in range is refused with the range, and the old target stands" {
  tab = bar_with_target("1.4")
  before = hatching(tab)
  for entry in ["0", "-1", "10001", "light", "0.00099", "10000.001", "1e300", "NaN"] {
    tab.focus(field)
    expect refusals_in(tab) == []
    enter(tab, field, entry)
    expect refusals_in(tab) == [range] and hatching(tab) == before
    tab.focus("Length")
    expect refusals_in(tab) == [range] and tab.value(field) == "1.4"
  }

  for entry in ["0.001", "10000"] {
    enter(tab, field, "light")
    enter(tab, field, entry)
    expect refusals_in(tab) == [] and tab.value(field) == entry
  }
}
