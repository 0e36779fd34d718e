import test_tabs { css, open_tab }
import ./page_helpers { enter, fact, facts_in, gauge, gauge_share, paint, remove_button }

with test_tabs

// PL³/3EI = 600 × 400³ / (3 × 69,000 × 294,912), and Mc/I = 240,000 × 24 / 294,912. Shear adds
// 0.586 × 400 × 2.6 / 69,000 to that sag of 0.629 mm.
test "the first bar sags straight down" {
  tab = open_tab("/")
  expect gauge(tab, "Deflection") == "0.638 mm" and gauge(tab, "Peak stress") == "19.5 MPa"
  expect gauge_share(tab, "Deflection") == "64% of your limit"
  expect gauge_share(tab, "Peak stress") == "18% of your limit"
  expect facts_in(tab, "#results") == [
    "Sag: 0.638 mm",
    "Weight: 1.66 kg",
    "Drift: none",
    "Shear: 0.586 MPa",
    "Sag from shear: 0.00883 mm",
  ]
  expect tab.is_visible("Within limits")
}

// The bar is now 16 × 24 mm, so I = 18,432 mm⁴, and it sags 0.651 mm from bending.
test "each field feeds the figures" {
  tab = open_tab("/")
  tab.type("Material", "Mild steel A36")
  enter(tab, "Cell size", "1")
  enter(tab, "Length", "200")
  enter(tab, "End load", "900")
  expect gauge(tab, "Deflection") == "0.660 mm" and gauge(tab, "Peak stress") == "117 MPa"
  expect facts_in(tab, "#results") == [
    "Sag: 0.660 mm",
    "Weight: 0.603 kg",
    "Drift: none",
    "Shear: 3.52 MPa",
    "Sag from shear: 0.00914 mm",
  ]
  expect tab.is_visible("Overstressed") and tab.texts(css(".over strong")) == ["117 MPa"]

  // Only the top and bottom rows are over 110 MPa.
  expect tab.attribute(css(".overstressed"), "d")?.bytes.count(it => it == 'M') == 32
  expect tab.is_visible("The cells marked × are over your stress limit.")

  enter(tab, "Stress limit", "120")
  enter(tab, "Deflection limit", "0.65")
  expect tab.is_visible("Bends too far") and tab.texts(css(".over strong")) == ["0.660 mm"]
}

test "an angle drifts sideways, and that counts toward its deflection" {
  tab = open_tab("/")
  tab.click("Angle")
  expect fact(tab, "Sag") == "0.701 mm" and fact(tab, "Sag from shear") == "0.0146 mm"
  expect fact(tab, "Drift") == "0.509 mm left" and fact(tab, "Weight") == "1.38 kg"
  expect gauge(tab, "Deflection") == "0.866 mm"
}

test "inches show the same arm, and can be typed" {
  tab = open_tab("/")
  tab.click("Inch")
  expect tab.value("Length") == "15.748"
  expect gauge(tab, "Deflection") == "0.0251 in" and gauge(tab, "Peak stress") == "2.83 ksi"
  enter(tab, "Cell size", "0.125")
  expect tab.is_visible("384 of 0.015625 in²") and tab.is_visible("6 in²")
  tab.click("Metric")
  expect tab.value("Length") == "400" and tab.value("Cell size") == "3.175"
}

test "the page warns of a limit past yield, a stubby arm and a web that shears" {
  tab = open_tab("/")
  enter(tab, "Length", "10")
  enter(tab, "End load", "100000")
  expect tab.is_visible("Too much shear") and tab.has_text(css("#results"), "short for its depth")
  expect tab.has_text(css("#results"), "the sag from shear is only an estimate")
  enter(tab, "Stress limit", "300")
  expect tab.is_visible("It bends for good at 276 MPa, under your limit.")
}

// The Bar is 48 mm deep.
test "an arm is only short for its depth if it's under five times as long" {
  tab = open_tab("/")
  enter(tab, "Length", "240")
  expect not tab.has_text(css("#results"), "short for its depth")
  enter(tab, "Length", "239.999")
  expect tab.has_text(css("#results"), "short for its depth")
}

test "no shear is given for metal that isn't joined on" {
  tab = open_tab("/")
  paint(tab, (2, 2), (2, 2))
  expect tab.is_visible("In pieces") and fact(tab, "Shear") == "not joined"
}

test "metal that isn't joined sags from bending alone, and its gauge goes by that" {
  tab = open_tab("/")
  for choice in ["Box", "Erase"] { tab.click(choice) }
  paint(tab, (8, 8), (23, 23))
  expect tab.is_visible("In pieces") and tab.count(css(".over")) == 0
  expect facts_in(tab, "#results") == [
    "Sag: 0.894 mm",
    "Weight: 0.553 kg",
    "Drift: none",
    "Shear: not joined",
    "Sag from shear: not joined",
  ]
  enter(tab, "Deflection limit", "0.89")
  expect tab.texts(css(".over strong")) == ["0.894 mm"]
}

// It sags exactly 0.25 mm from bending, and its shear of 7.5 MPa adds exactly 0.00975 mm.
test "an arm that's exactly at the deflection limit passes" {
  tab = open_tab("/")
  for choice in ["Clear", "Box"] { tab.click(choice) }
  paint(tab, (3, 3), (7, 12))
  tab.type("Material", "Mild steel A36")
  enter(tab, "Length", "100")
  enter(tab, "End load", "1000")
  enter(tab, "Stress limit", "200")
  enter(tab, "Deflection limit", "0.25975")
  expect fact(tab, "Sag from shear") == "0.00975 mm"
  expect tab.is_visible("Within limits") and tab.count(css(".over")) == 0
  enter(tab, "Deflection limit", "0.259749")
  expect tab.is_visible("Bends too far") and tab.texts(css(".over strong")) == ["0.260 mm"]
}

// Bending alone gives 0.990 mm, and 15.8 MPa × 250 mm × 2.6 / 69,000 MPa is 0.149 mm more.
test "a thin web gives in shear too, and that takes this I over the limit" {
  tab = open_tab("/")
  enter(tab, "Length", "250")
  enter(tab, "End load", "2500")
  for choice in ["Cut anywhere", "Clear", "Box"] { tab.click(choice) }
  paint(tab, (8, 4), (23, 6))
  paint(tab, (14, 7), (17, 7))
  paint(tab, (15, 8), (16, 23))
  paint(tab, (14, 24), (17, 24))
  paint(tab, (8, 25), (23, 27))
  expect tab.is_visible("Bends too far") and tab.texts(css(".over strong")) == ["1.14 mm"]
  expect fact(tab, "Shear") == "15.8 MPa" and fact(tab, "Sag from shear") == "0.149 mm"
  expect tab.has_text(css("#lighten"), "already over a limit")
  expect tab.count(remove_button) == 0
}

// The bar is 1 in square, so its stress is 6 × 10 in × the load ÷ 1 in³.
test "an arm that's exactly at a limit in ksi passes, after a reload and in metric too" {
  set_time_limit(120s)
  tab = open_tab("/")
  for choice in ["Clear", "Box", "Inch"] { tab.click(choice) }
  paint(tab, (3, 3), (10, 10))
  enter(tab, "Cell size", "0.125")
  enter(tab, "Length", "10")
  enter(tab, "Deflection limit", "0.25")
  for (load, limit) in [("300", "18"), ("350", "21"), ("400", "24"), ("250", "15")] {
    enter(tab, "End load", load)
    enter(tab, "Stress limit", limit)
    for step in ["", "reload", "Metric", "Inch"] {
      if step == "reload" { tab.reload() } else if step != "" { tab.click(step) }
      expect tab.is_visible("Within limits") and tab.count(css(".over")) == 0
      expect tab.attribute(css(".overstressed"), "d") == ""
    }

    expect gauge(tab, "Peak stress") == "{limit}.0 ksi"
  }

  enter(tab, "End load", "250.001")
  expect tab.is_visible("Overstressed") and tab.texts(css(".over strong")) == ["15.0 ksi"]
  expect tab.attribute(css(".overstressed"), "d")?.bytes.count(it => it == 'M') == 16
}
