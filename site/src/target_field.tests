import test_tabs { BrowserTab, css, open_tab }
import ./page_helpers {
  Compared, advice_in, click_by_hand, compared, enter, fact, gauge, hatched_count, hatching,
  metal_count, paint,
}

with test_tabs

const field = "Target weight"
const slider = "How much to remove"

fn bar_with_target(weight: Str) -> BrowserTab {
  tab = open_tab("/")
  enter(tab, field, weight)
  tab
}

fn standing_in(tab: BrowserTab) -> Text { tab.texts(css("#standing")).join("") }

fn refusals_in(tab: BrowserTab) -> List<Text> { tab.texts(css("#lighten [role=alert]")) }

test "a target hatches the first position of the slider that meets it" {
  tab = open_tab("/")
  expect tab.value(field) == "" and hatched_count(tab) == 220
  expect standing_in(tab) == "Enter a weight to hatch just enough to meet it."
  tab.type(slider, "15")
  fifteenth = hatching(tab)
  tab.type(slider, "40")

  enter(tab, field, "1.4")
  expect hatched_count(tab) == 60 and hatching(tab) == fifteenth and tab.value(slider) == "15"
  expect compared(tab, "Weight") == Compared { original: "1.66 kg", lightened: "1.40 kg" }
  expect compared(tab, "Deflection") == Compared { original: "0.638 mm", lightened: "0.668 mm" }
  expect standing_in(tab) == "After the cut, the arm is 0.00032 kg under the target."
  expect gauge(tab, "Deflection") == "0.638 mm"
  expect fact(tab, "Weight") == "1.66 kg"
  expect metal_count(tab) == 324  // The slider switched to the preview.
}

test "an arm that's exactly at the target meets it, after a cut or as drawn" {
  tab = bar_with_target("1.296")
  expect hatched_count(tab) == 84
  expect standing_in(tab) == "After the cut, the arm is exactly at the target."
  enter(tab, field, "1.65888")
  expect hatched_count(tab) == 0
  expect standing_in(tab) == "The arm is light enough. It's exactly at the target."
}

test "the hatching follows the target through a change of length or method" {
  tab = bar_with_target("1.4")
  enter(tab, "Length", "420")
  expect hatched_count(tab) == 76
  enter(tab, "Length", "400")
  tab.click("Cut anywhere")
  expect hatched_count(tab) == 60
}

test "Remove leaves an arm that's light enough, and Undo brings back the hatching" {
  tab = bar_with_target("1.4")
  tab.click("Remove 60 cells")
  expect metal_count(tab) == 324 and hatched_count(tab) == 0 and advice_in(tab) == ""
  expect standing_in(tab) == "The arm is light enough. It's 0.00032 kg under the target."
  expect compared(tab, "Weight") == Compared { original: "1.66 kg", lightened: "1.40 kg" }
  tab.click("Undo")
  expect metal_count(tab) == 384 and hatched_count(tab) == 60
}

test "a shape that's light enough gets no hatching until the field is emptied" {
  tab = open_tab("/")
  tab.type(slider, "3")
  enter(tab, field, "1.4")
  tab.click("Tube")
  expect hatched_count(tab) == 0 and tab.value(field) == "1.4" and advice_in(tab) == ""
  expect standing_in(tab) == "The arm is light enough. It's 0.0867 kg under the target."
  enter(tab, field, each("", " "))
  expect hatched_count(tab) == 136 and refusals_in(tab) == []
}

test "the target is saved with the design, and switching units doesn't change it" {
  tab = bar_with_target("1.4")
  tab.reload()
  expect tab.value(field) == "1.4" and hatched_count(tab) == 60
  tab.click("Inch")
  expect tab.value(field) == "3.08647" and hatched_count(tab) == 60
  expect tab.texts(css("#unit-target")) == ["lb"]
  expect standing_in(tab) == "After the cut, the arm is 0.000705 lb under the target."
  enter(tab, field, "2.9")
  expect hatched_count(tab) == 80
}

test "moving the slider empties the field, for good" {
  tab = bar_with_target("1.4")
  tab.type(slider, "21")
  expect tab.value(field) == "" and hatched_count(tab) == 84
  tab.reload()
  expect tab.value(field) == "" and hatched_count(tab) == 220
}

const range = "Target weight has to be from 0.001 to 10,000 kg (0.0023 to 22,046 lb)."

test "anything but a weight in range is refused with the range, and the old target stands" {
  tab = bar_with_target("1.4")
  before = hatching(tab)
  for entry in ["0", "-1", "10001", "light", "0.00099", "10000.001", "1e300", "NaN"] {
    tab.focus(field)
    expect refusals_in(tab) == []
    enter(tab, field, entry)
    expect refusals_in(tab) == [range] and hatching(tab) == before
    tab.focus("Length")
    expect refusals_in(tab) == [range] and tab.value(field) == "1.4"
  }

  for entry in ["0.001", "10000"] {
    enter(tab, field, "light")
    enter(tab, field, entry)
    expect refusals_in(tab) == [] and tab.value(field) == entry
  }
}

test "a step is taken whole, even if part of it would make the weight" {
  tab = bar_with_target("1.399")
  expect hatched_count(tab) == 64 and tab.value(slider) == "16"
  tab.click("Remove 64 cells")
  expect fact(tab, "Drift") == "none"
}

test "a target that's out of reach gets all the arm can spare, and the line says that it's over" {
  tab = bar_with_target("0.5")
  expect hatched_count(tab) == 220
  expect standing_in(tab) == "Even the largest cut leaves the arm 0.208 kg over the target."
  tab.click("Remove 220 cells")
  expect tab.is_visible("Within limits") and advice_in(tab).contains("no more to hollow out")
  expect standing_in(tab) == "The arm is 0.208 kg over the target."
}

// Steel cells weigh 0.01256 kg, so 4 kg allows 318 of them.
test "the hatching follows the target through a stroke, a material, a wall and a cutter" {
  tab = bar_with_target("1.4")
  tab.click("Box")
  paint(tab, (8, 28), (23, 29))
  expect metal_count(tab) == 416 and hatched_count(tab) == 92
  tab.click("Bar")
  enter(tab, field, "4")
  expect hatched_count(tab) == 0
  tab.type("Material", "Mild steel A36")
  expect hatched_count(tab) == 68

  enter(tab, field, "3")
  expect hatched_count(tab) == 148
  tab.type("Thinnest wall", "8 mm wall")
  expect hatched_count(tab) == 128 and standing_in(tab).contains("0.215 kg over")
  enter(tab, field, "4.8")
  expect hatched_count(tab) == 4
  tab.type("Cutter", "12 mm cutter")
  expect hatched_count(tab) == 36 and tab.value(field) == "4.8"
}

test "a target changes no figure, verdict or advice for the arm as drawn" {
  tab = open_tab("/")
  (shape, load) = each(("Angle", "600"), ("Channel", "600"), ("Bar", "6000"))
  tab.click(shape)
  enter(tab, "End load", load)
  figures = css("#results, #properties, .legend, #lighten .alert")
  before = tab.texts(figures)
  for (weight, is_met) in [("0.001", false), ("1.1", shape == "Channel"), ("10000", true)] {
    enter(tab, field, weight)
    expect tab.texts(figures) == before and standing_in(tab).contains("light enough") == is_met
  }
}

test "a press on the slider empties the field, whose row keeps its height above the slider" {
  tab = bar_with_target(each("1.4", "0.5"))
  tab.resize(each(390, 1280), 3000)
  before = tab.bounding_box(css(".target")).height
  click_by_hand(tab, slider)
  expect tab.value(field) == "" and tab.bounding_box(css(".target")).height == before
}

test "two tabs share the target, and either one's slider empties it" {
  (tab, other) = (open_tab("/"), open_tab("/"))
  other.type(slider, "3")
  enter(tab, field, "1.4")
  expect other.value(field) == "1.4" and hatched_count(other) == 60
  other.type(slider, "21")
  expect tab.value(field) == "" and hatched_count(tab) == 220 and hatched_count(other) == 84
}

test "an older design, or one with a damaged target, opens with the field empty" {
  tab = open_tab("/")
  tab.store(:local, "approach", `{"method": "hollow", "wall": 2, "cutter": 2}`)
  if each(true, false) { tab.store(:local, "target", each(`"0"`, `"light"`)) }
  tab.reload()
  expect tab.value(field) == "" and hatched_count(tab) == 220
}

// A cell weighs 425 kg here, and the cut leaves 240.
test "the heaviest arm can be compared with the lightest target" {
  set_time_limit(120s)
  tab = bar_with_target("0.001")
  tab.type("Material", "Brass 360, half hard")
  enter(tab, "Cell size", "50")
  enter(tab, "Length", "20000")
  tab.click("Box")
  paint(tab, (0, 0), (31, 31))
  expect hatched_count(tab) == 784
  expect standing_in(tab) == "Even the largest cut leaves the arm 102,000 kg over the target."
}

// The point on the slider that's this far from its first position to its last. The thumb's middle
// stops short of each end.
fn along_slider(tab: BrowserTab, share: F64) -> (F64, F64) {
  track = tab.bounding_box(slider)
  (8.0 + (track.width - 16.0) * share, track.height / 2.0)
}

fn drag_slider_by_finger(tab: BrowserTab, from: F64, to: F64) {
  (start, end) = (along_slider(tab, from), along_slider(tab, to))
  tab.finger_down(slider, start.0, start.1)
  tab.finger_move(slider, end.0, end.1)
  tab.finger_up()
}

test "a finger on the slider takes over from a target that's only been typed" {
  tab = open_tab("/")
  tab.resize(390, 800)
  tab.type(field, "1.4")
  drag_slider_by_finger(tab, 1.0, 42.0 / 54.0)
  expect tab.value(slider) == "43" and tab.value(field) == "" and hatched_count(tab) == 172
  tab.tap("Remove 172 cells")
  expect tab.is_visible("212 of 4 mm²")
  tab.reload()
  expect tab.value(field) == ""
}

test "a click on the slider's track takes over from a typed target, and then a refused one" {
  tab = open_tab("/")
  tab.type(field, "1.4")
  tab.click(slider)
  expect tab.value(field) == "" and hatched_count(tab) == 112

  enter(tab, field, "0")
  expect refusals_in(tab) == [range]
  click_by_hand(tab, slider)
  expect refusals_in(tab) == [] and hatched_count(tab) < 112
}

type Means = track | thumb | finger | arrow_key

// Each of these brings the slider to its 28th position, in the middle.
fn move_slider(tab: BrowserTab, means: Means) {
  position = tab.value(slider).to_float() else panic("it's a number")
  share = (position - 1.0) / 54.0
  match means {
    :track => tab.click(slider)
    :thumb => {
      (start, end) = (along_slider(tab, share), along_slider(tab, 0.5))
      tab.point_at(slider, start.0, start.1)
      tab.pointer_down()
      tab.point_at(slider, end.0, end.1)
      tab.pointer_up()
    }
    :finger => drag_slider_by_finger(tab, share, 0.5)
    :arrow_key => {
      tab.press_in(slider, "home")
      for _ in 1..28 { tab.press("right") }
    }
  }
}

test "however the slider is moved, it takes over from whatever was put in the field" {
  set_time_limit(120s)
  (tab, means) = (open_tab("/"), each(Means.all))
  tab.resize(1280, 1200)
  for (entry, is_entered) in [
    ("1.4", true), ("1.3", false), ("2", false), ("0", true), ("0", false), ("light", true),
    ("1,500", false),
  ] {
    // The focus can't reach the slider without applying this, and then there's no cut to slide.
    if entry == "2" and means == :arrow_key { continue }
    tab.type(slider, "50")
    if is_entered { enter(tab, field, entry) } else { tab.type(field, entry) }
    move_slider(tab, means)
    expect tab.value(field) == "" and tab.count(css("[role=alert]")) == 0

    // Nothing is left over, to be applied when the focus moves on.
    tab.focus("Length")
    expect tab.value(slider) == "28" and hatched_count(tab) == 112
    expect (tab.stored(:local, "target") else "null") == "null"
  }
}
