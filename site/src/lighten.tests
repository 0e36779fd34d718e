import test_tabs { css, open_tab }
import ./page_helpers {
  Compared, advice_in, begin_drag, compared, comparison_in, enter, fact, gauge, hatched_count,
  hatching, metal_count, paint, remove_button,
}

with test_tabs

// With room to sag, the bar becomes a tube with a 24 × 40 mm hole, and I = 294,912 − 128,000 mm⁴.
// Its Q is 4,416 mm³, so its shear is 1.98 MPa, which adds 0.030 mm to a sag of 1.111 mm.
const bar_and_tube: List<Text> = [
  "Weight", "1.66 kg", "0.622 kg", "−62.5%",
  "Deflection", "0.638 mm", "1.14 mm", "+78.9%",
  "Peak stress", "19.5 MPa", "34.5 MPa", "+76.7%",
  "I, weak axis", "131,072 mm⁴", "84,992 mm⁴", "−35.2%",
]

test "a cut is compared with the original, before it's accepted and after" {
  tab = open_tab("/")
  enter(tab, "Deflection limit", "2.5")
  expect comparison_in(tab) == bar_and_tube
  expect hatched_count(tab) == 240 and tab.texts(css(".offer strong")) == ["1.04 kg"]

  tab.click("Remove 240 cells")
  expect metal_count(tab) == 144 and hatched_count(tab) == 0
  expect gauge(tab, "Deflection") == "1.14 mm" and gauge(tab, "Peak stress") == "34.5 MPa"
  expect comparison_in(tab) == bar_and_tube

  tab.type("Thinnest wall", "2 mm wall")
  expect compared(tab, "Weight") == Compared { original: "1.66 kg", lightened: "0.328 kg" }
  tab.click("Make this the original")
  expect compared(tab, "Weight") == Compared { original: "0.622 kg", lightened: "0.328 kg" }
}

test "the table's heading follows the cut, and Undo brings back an original that was replaced" {
  tab = open_tab("/")
  tab.click("Inch")
  (headings, weights) =
    (css(".comparison thead th"), Compared { original: "3.66 lb", lightened: "1.56 lb" })
  expect tab.texts(css(".offer strong")) == ["2.10 lb"] and compared(tab, "Weight") == weights
  expect tab.texts(headings) == ["Figure", "Original", "After the cut", "Change"]

  tab.click(remove_button)
  expect tab.texts(headings) == ["Figure", "Original", "Now", "Change"]
  tab.click("Make this the original")
  expect tab.count(css(".comparison")) == 0
  tab.click("Undo")
  expect compared(tab, "Weight") == weights and metal_count(tab) == 164
}

test "every stock shape is still within its limits after its cut, which can be undone" {
  set_time_limit(120s)
  tab = open_tab("/")
  (method, least) = each(
    ("Hollow it out", [200, 310, 120, 36, 30, 66, 95, 90]),
    ("Cut anywhere", [210, 360, 130, 150, 100, 105, 150, 160]),
  )
  tab.click(method)
  for i, shape in ["Bar", "Round", "Tube", "I-beam", "Channel", "Tee", "Angle", "Zed"] {
    tab.click(shape)
    needs_finest = method == "Hollow it out" and shape == "Channel"
    tab.type("Cutter", if needs_finest { "2 mm cutter" } else { "4 mm cutter" })
    (before, hatched) = (metal_count(tab), hatched_count(tab))
    expect hatched >= least[i]
    promised = compared(tab, "Deflection").lightened
    tab.click("Remove {hatched} cells")
    expect metal_count(tab) == before - hatched and tab.is_visible("Within limits")
    expect gauge(tab, "Deflection") == promised
    expect promised.strip_suffix(" mm")?.to_float() is some(deflection) and deflection <= 1.0
    tab.click("Undo")
    expect metal_count(tab) == before
  }
}

test "the slider previews a smaller cut, and a double click takes only that" {
  tab = open_tab("/")
  tab.type("How much to remove", "2")
  expect metal_count(tab) == 376 and hatched_count(tab) == 8
  tab.double_click("Remove 8 cells")
  expect tab.is_visible("376 of 4 mm²")
}

test "a kept cell isn't suggested" {
  tab = open_tab("/")
  expect hatching(tab).contains("M10 15h")
  tab.click("Keep")
  paint(tab, (10, 15), (10, 16))
  expect tab.attribute(css(".kept"), "d") == "M10 15h1v1h-1zM10 16h1v1h-1z"
  expect hatched_count(tab) > 100 and not hatching(tab).contains("M10 15h")
}

test "when there's no cut, the page says why" {
  tab = open_tab("/")
  enter(tab, "End load", "6000")
  expect tab.has_text(css("#lighten"), "already over a limit") and hatched_count(tab) == 0
  enter(tab, "End load", "600")
  paint(tab, (7, 3), (7, 3))
  expect tab.has_text(css("#lighten"), "Join the pieces") and hatched_count(tab) == 0
}

test "a sound arm with no cut is offered a smaller cutter or a thinner wall, where there is one" {
  tab = open_tab("/")
  tab.click("Clear")
  tab.press_in(css("#board"), "space")
  tab.press("space")
  enter(tab, "End load", "0.01")
  (cutter, wall, hollowing, cutting) = each(
    ("4", "4", "a smaller cutter, a thinner wall, ", " Try a smaller cutter or a thinner wall."),
    ("4", "2", "a smaller cutter, ", " Try a smaller cutter."),
    ("2", "4", "a thinner wall, ", " Try a thinner wall."),
    ("2", "2", "", ""),
  )
  enter(tab, "Deflection limit", "5")
  tab.type("Cutter", "{cutter} mm cutter")
  tab.type("Thinnest wall", "{wall} mm wall")
  expect advice_in(tab)
    == "The search found no more to hollow out. Try {hollowing}looser limits, or cutting anywhere."
  tab.click("Cut anywhere")
  expect advice_in(tab) == "The search found no more to remove within your limits.{cutting}"
}

test "the Channel can only be hollowed with the smallest cutter, which is saved with the design" {
  tab = open_tab("/")
  tab.click("Channel")
  expect hatched_count(tab) == 0 and advice_in(tab).contains("a smaller cutter")
  expect tab.texts(css("[aria-label=Cutter] option"))
    == [2, 4, 6, 8, 10, 12].map(width => "{width} mm cutter")
  tab.type("Cutter", "2 mm cutter")
  expect 30 <= hatched_count(tab) <= 44

  tab.reload()
  expect tab.value("Cutter") == "1" and 30 <= hatched_count(tab) <= 44
  tab.click("Inch")
  enter(tab, "Cell size", "0.125")
  expect tab.value("Cutter") == "1"
  expect tab.texts(css("[aria-label=Cutter] [value='1']")) == ["0.125 in cutter"]
}

test "a small box is only hollowed by a cutter that fits inside its wall" {
  tab = open_tab("/")
  for choice in ["Clear", "Box"] { tab.click(choice) }
  paint(tab, (10, 10), (15, 15))
  enter(tab, "End load", "1")
  expect hatching(tab) == "M12 12h1v1h-1zM13 12h1v1h-1zM12 13h1v1h-1zM13 13h1v1h-1z"
  tab.type("Cutter", "6 mm cutter")
  expect hatched_count(tab) == 0
}

test "the wall holds when cutting anywhere too" {
  tab = open_tab("/")
  tab.click("Cut anywhere")
  tab.type("Thinnest wall", "8 mm wall")
  tab.click("Remove 192 cells")
  expect tab.count(css(".cells [y='15']")) == 4 and tab.count(css(".cells [x='8']")) == 8
}

test "an I with a web that's thinner than the wall is still within limits, and can be cut" {
  tab = open_tab("/")
  for choice in ["Clear", "Box"] { tab.click(choice) }
  paint(tab, (8, 4), (22, 7))
  paint(tab, (15, 8), (15, 23))
  paint(tab, (8, 24), (22, 27))
  enter(tab, "End load", "400")
  tab.click("Cut anywhere")
  expect tab.is_visible("Within limits") and hatched_count(tab) >= 40
  tab.click(remove_button)
  expect fact(tab, "Drift") == "none" and tab.is_visible("Within limits")
}

test "the whole grid can be lightened, at the extremes of every field" {
  set_time_limit(120s)
  tab = open_tab("/")
  tab.click("Box")
  paint(tab, (0, 0), (31, 31))
  enter(tab, "Cell size", "50")
  enter(tab, "Length", "1")
  enter(tab, "End load", "0.01")
  expect tab.is_visible("2,560,000 mm²") and tab.is_visible("Remove 784 cells")
  enter(tab, "Cell size", "0.01")
  enter(tab, "Length", "20000")
  enter(tab, "End load", "1000000")
  expect tab.is_visible("0.1024 mm²") and tab.is_visible("Overstressed")
}

test "a stroke over the preview shows the section that it's changing" {
  tab = open_tab("/")
  tab.click("Stress after the cut")
  expect metal_count(tab) == 384 - 220
  begin_drag(tab, (7, 4), (7, 5))
  expect metal_count(tab) == 386 and hatched_count(tab) == 0
}

// On its side, the solid bar bends (24/16)² times as far, which is 1.415 mm. Shear adds 0.009 mm.
test "the original turns with the section that was cut from it" {
  tab = open_tab("/")
  tab.click("Remove 220 cells")
  tab.click("Turn")
  expect compared(tab, "Deflection").original == "1.42 mm"
}

test "a slider that's pushed to its end stays there when the plan grows" {
  tab = open_tab("/")
  tab.type("How much to remove", "2")
  tab.type("How much to remove", tab.attribute("How much to remove", "max") else "")
  expect hatched_count(tab) == 220
  enter(tab, "Deflection limit", "2.5")
  expect hatched_count(tab) == 240
}

test "a tee that's kept on one side still sags straight down after its cut" {
  tab = open_tab("/")
  for choice in ["Tee", "Cut anywhere", "Keep"] { tab.click(choice) }
  paint(tab, (13, 10), (13, 16))
  expect hatched_count(tab) > 20
  tab.click(remove_button)
  expect fact(tab, "Drift") == "none" and tab.is_visible("Within limits")
}

test "erasing all the metal drops the original, and Undo brings back both" {
  tab = open_tab("/")
  tab.click("Remove 220 cells")
  for choice in ["Box", "Erase"] { tab.click(choice) }
  paint(tab, (0, 0), (31, 31))
  tab.click("Metal")
  paint(tab, (6, 1), (25, 30))
  expect compared(tab, "Weight").original == "2.59 kg"
  expect not tab.is_visible("Make this the original")

  for _ in 0..2 { tab.click("Undo") }
  expect metal_count(tab) == 384 - 220 and compared(tab, "Weight").original == "1.66 kg"
  expect tab.is_visible("Make this the original")
}
