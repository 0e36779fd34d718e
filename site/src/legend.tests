import json
import test_tabs { BrowserTab, css, open_tab }
import ./beam_model { Model }
import ./heat { Measure }
import ./helpers { drawn }
import ./job { Job }
import ./page_helpers { remove_button, store_drawing }
import ./saved { SavedDrawing }
import ./section { Section }

with test_tabs

fn labels(tab: BrowserTab) -> List<Text> { tab.texts(css(".legend span")) }

fn strip_ends(tab: BrowserTab) -> List<Text?> {
  ["first", "last"].map(end => tab.attribute(css(".legend rect:{end}-child"), "fill"))
}

fn color_of(tab: BrowserTab, column: Int, row: Int) -> Text? {
  tab.attribute(css(".cells [x='{column}'][y='{row}']"), "fill")
}

test "a tee has less tension than compression, and the other way round when it's upside down" {
  tab = open_tab("/")
  tab.click("Tee")
  expect labels(tab) == ["Compression 33.1 MPa", "Tension 17.3 MPa"]
  expect strip_ends(tab) == [color_of(tab, 15, 28), color_of(tab, 15, 3)]
  expect color_of(tab, 15, 28) == "rgb(30 104 214)" and color_of(tab, 15, 3) == "rgb(246 164 101)"

  for _ in 0..2 { tab.click("Turn") }
  expect labels(tab) == ["Compression 17.3 MPa", "Tension 33.1 MPa"]
  expect strip_ends(tab) == [color_of(tab, 15, 28), color_of(tab, 15, 3)]
}

// A figure has three digits or more, and a color is rounded.
fn check_legend(tab: BrowserTab, cells: [Cell]) {
  model = Model.of(cells, Job {})
  for end, sign in [-1.0, 1.0] {
    words = labels(tab)[end].split(' ').list()
    shown = words[1].replace(",", "").to_float() else panic("it's a number")
    expect words[0] == if sign < 0.0 { "Compression" } else { "Tension" }
    expect (shown * 1e6).is_near(model.greatest(sign), 0.005 * model.greatest(sign))

    level = (sign * model.greatest(sign) / model.stress() + 1.0) / 2.0
    colors = [level - 1e-9, level + 1e-9].map(it => Measure.stress.color(it))
    expect colors.any(it => strip_ends(tab)[end] == "rgb({it.red} {it.green} {it.blue})")
  }
}

fn check_legend_for(section: Section) {
  tab = open_tab("/")
  store_drawing(tab, section.cells)
  check_legend(tab, section.cells)
}

test "the legend is right for a small L, and for one row, whose every cell has both kinds" {
  check_legend_for(each(drawn(["##", "#"]), drawn(["#####"])))
}

test "each end of the legend is the greatest stress of its kind" (first: Cell, others: List<Cell>) {
  set_time_limit(120s)
  check_legend_for(Section.of(others).plus([first]))
}

test "the legend follows the section after the cut, when that's the one that's shown" {
  tab = open_tab("/")
  for choice in ["Tee", "Cut anywhere"] { tab.click(choice) }
  uncut = labels(tab)
  tab.click("Stress after the cut")
  previewed = labels(tab)
  tab.click(remove_button)
  tab.click("Stress")
  expect labels(tab) == previewed and previewed != uncut
  check_legend(tab, json.decode<SavedDrawing>(tab.stored(:local, "drawing") else "").metal)
}
