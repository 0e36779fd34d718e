import test_tabs { BrowserTab, css, open_tab }
import ./grid { all_cells }
import ./page_helpers {
  compared, enter, fact, gauge, hatched_count, metal_count, paint, remove_button, store_drawing,
}

with test_tabs

fn saved_file(tab: BrowserTab) -> Text {
  before = tab.downloads().size
  tab.click("Download DXF")
  files = tab.downloads()
  expect files.size == before + 1 and files[before].name == "section.dxf"
  files[before].text()
}

fn points_in(file: Str) -> List<List<(F64, F64)>> {
  file.split_text("\nPOLYLINE\n")[1..].map(polyline => {
    polyline.split_text("\nVERTEX\n")[1..].map(vertex => {
      lines = vertex.lines()
      (lines[3].to_float() else panic("x is a number"), lines[5].to_float() else panic("so is y"))
    })
  })
}

fn outlines_in(file: Str) -> List<Text> {
  points_in(file).map(points => points.map(((x, y)) => "({x}, {y})").join(" "))
}

test "the Angle's file has its six corners, wherever it is, in the units that are showing" {
  tab = open_tab("/")
  tab.click("Angle")
  file = saved_file(tab)
  expect outlines_in(file) == ["(0, 0) (40, 0) (40, 16) (16, 16) (16, 56) (0, 56)"]
  expect file.contains("$INSUNITS\n70\n4\n")

  tab.press_in(css("#board"), "shift+left")
  tab.press("shift+down")
  expect tab.attribute(css(".balance"), "transform") == "translate(12 20)"
  expect saved_file(tab) == file

  tab.click("Inch")
  enter(tab, "Cell size", "0.125")
  inches = saved_file(tab)
  expect outlines_in(inches) == ["(0, 0) (2.5, 0) (2.5, 1) (1, 1) (1, 3.5) (0, 3.5)"]
  expect inches.contains("$INSUNITS\n70\n1\n9\n$MEASUREMENT\n70\n0\n")
}

test "the Tube's file has its hatched cells until they're removed" {
  tab = open_tab("/")
  tab.click("Tube")
  tab.click(each("Stress", "Stress after the cut"))
  expect tab.attribute(css(".hatched"), "d") != ""
  expect tab.has_text(css("#download-hint"), "still metal in the file until you press Remove")
  expect outlines_in(saved_file(tab))
    == ["(0, 0) (40, 0) (40, 52) (0, 52)", "(8, 8) (8, 44) (32, 44) (32, 8)"]

  // A hole's outline runs the other way round, so its area comes out negative.
  tab.click(remove_button)
  var area = 0.0
  for points in points_in(saved_file(tab)) {
    for i, (x, y) in points {
      (next_x, next_y) = points[(i + 1) % points.size]
      area += (x * next_y - next_x * y) / 2.0
    }
  }

  expect area < 1216.0 and fact(tab, "Area") == "{area} mm²"
}

test "there's no file without metal, and there is one for metal that's in pieces" {
  tab = open_tab("/")
  tab.click("Clear")
  expect tab.is_disabled("Download DXF")
  paint(tab, (7, 3), (7, 3))
  paint(tab, (8, 4), (8, 4))
  expect tab.is_visible("In pieces")
  expect outlines_in(saved_file(tab))
    == ["(2, 0) (4, 0) (4, 2) (2, 2)", "(0, 2) (2, 2) (2, 4) (0, 4)"]
}

test "a checkerboard, which has the most outlines, has them all in its file" {
  tab = open_tab("/")
  store_drawing(tab, all_cells.filter(it => (it.column + it.row) % 2 == 0))
  tab.reload()
  expect points_in(saved_file(tab)).map(points => points.size) == List.filled(512, 4)
}

test "the example in README.md comes out as it's shown, through to the file" {
  tab = open_tab("/")
  fields = ["Material", "Cell size", "Length", "End load", "Stress limit", "Deflection limit"]
  expect fields.map(field => tab.value(field)) == ["aluminum_6061", "2", "400", "600", "110", "1"]
  expect fact(tab, "Size") == "32.0 mm × 48.0 mm" and fact(tab, "Weight") == "1.66 kg"
  expect gauge(tab, "Deflection") == "0.638 mm" and tab.is_visible("Within limits")

  // The cutter and the wall are given in cells.
  expect tab.attribute("Hollow it out", "aria-pressed") == "true"
  expect tab.value("Cutter") == "2" and tab.value("Thinnest wall") == "2"
  expect hatched_count(tab) == 220 and tab.texts(css(".offer strong")) == ["0.950 kg"]

  enter(tab, "Deflection limit", "2.5")
  expect hatched_count(tab) == 240 and tab.texts(css(".offer strong")) == ["1.04 kg"]
  expect compared(tab, "Weight").lightened == "0.622 kg"
  expect compared(tab, "Deflection").lightened == "1.14 mm"

  tab.click("Remove 240 cells")
  expect metal_count(tab) == 144 and tab.is_visible("Within limits")

  file = saved_file(tab)
  expect file.contains("Lengths are in mm")
  expect outlines_in(file) == ["(0, 0) (32, 0) (32, 48) (0, 48)", "(4, 4) (4, 44) (28, 44) (28, 4)"]
}
