import test_tabs { css, open_tab }
import ./helpers { bar }
import ./page_helpers { enter, fact, metal_count, paint, remove_button, store_drawing }

with test_tabs

test "the design outlasts a reload" {
  tab = open_tab("/")
  tab.click("Angle")
  enter(tab, "Length", "350")
  for choice in ["Inch", "Cut anywhere"] { tab.click(choice) }
  tab.click(remove_button)
  figures = tab.texts(css("dd, td, [aria-pressed=true]"))
  tab.reload()
  expect tab.texts(css("dd, td, [aria-pressed=true]")) == figures
}

test "a design from before there was a cutter opens with one of 2 cells" {
  tab = open_tab("/")
  tab.store(:local, "approach", `{"method": "anywhere", "wall": 3}`)
  tab.reload()
  expect tab.value("Cutter") == "2" and tab.value("Thinnest wall") == "3"
  expect tab.attribute("Cut anywhere", "aria-pressed") == "true"
}

test "two tabs share the design, and one can't undo over the other's work" {
  first = open_tab("/")
  second = open_tab("/")
  first.click("Tee")
  second.click("Angle")
  enter(first, "End load", "300")
  expect metal_count(first) == 320 and first.is_disabled("Undo")
  expect second.value("End load") == "300"
}

test "Undo goes back 200 changes, and no further" {
  set_time_limit(300s)
  tab = open_tab("/")
  for choice in ["Clear", "Oval"] { tab.click(choice) }
  paint(tab, (4, 4), (13, 13))
  expect metal_count(tab) == 80 and fact(tab, "Size") == "20.0 mm × 20.0 mm"

  for _ in 0..205 { tab.click("Turn") }
  for _ in 0..200 {
    expect tab.is_enabled("Undo")
    tab.click("Undo")
  }

  expect tab.is_disabled("Undo") and metal_count(tab) == 80
}

test "damaged saves do no harm" {
  tab = open_tab("/")
  tab.store(:local, "job", `{"length": 0}`)
  tab.store(
    :local,
    "drawing",
    `{"metal": [{"column": 1, "row": 1}, {"column": 1, "row": 1}], "kept": [{"column": 0, "row": 0}]}`,
  )
  tab.reload()
  expect tab.value("Length") == "400" and tab.is_visible("1 of 4 mm²")
  expect tab.attribute(css(".kept"), "d") == ""
}

test "a save that has an original but no metal opens without the original" {
  tab = open_tab("/")
  tab.store(:local, "drawing", `{"metal": [], "uncut": [{"column": 1, "row": 1}]}`)
  tab.reload()
  tab.press_in(css("#board"), "space")
  tab.press("space")
  expect metal_count(tab) == 1 and tab.count(css(".comparison")) == 0
}

test "the page still works when nothing can be saved" {
  tab = open_tab("/")
  tab.set_storage_full(true)
  tab.click("Angle")
  expect metal_count(tab) == 320
}

test "a design that was saved in rounded units opens as it was typed, and then saves" {
  tab = open_tab("/")
  store_drawing(tab, bar(8, 8).cells)
  tab.store(:local, "units", `"inch"`)
  tab.store(
    :local,
    "job",
    `{"material": "mild_steel", "cell_side": 3175000, "length": 254000000, "load": 1112055404, "stress_limit": 103421359, "deflection_limit": 6350000}`,
  )
  tab.reload()
  fields = ["Material", "Cell size", "Length", "End load", "Stress limit", "Deflection limit"]
  expect fields.map(field => tab.value(field)) == ["mild_steel", "0.125", "10", "250", "15", "0.25"]
  expect tab.is_visible("Within limits")

  enter(tab, "Deflection limit", "0.5")
  tab.reload()
  expect fields.map(field => tab.value(field)) == ["mild_steel", "0.125", "10", "250", "15", "0.5"]
  expect tab.is_visible("Within limits")
}
