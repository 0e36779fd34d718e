// Steps and questions that the page tests share.
import json
import test_tabs { BrowserTab, css }
import ./grid { Cell }
import ./saved { SavedDrawing }

// Its label changes with the number of cells, so this finds it whatever the cut.
pub const remove_button = css("#lighten .primary")

pub fn store_drawing(tab: BrowserTab, metal: [Cell]) {
  tab.store(:local, "drawing", json.encode(SavedDrawing { metal }))
}

pub fn enter(tab: BrowserTab, field: Str, text: Str) {
  tab.type(field, text)
  tab.press("enter")
}

pub fn point_at_cell(tab: BrowserTab, column: Int, row: Int) {
  tab.point_at(css("#board"), F64(column) + 0.5, F64(row) + 0.5)
}

pub fn begin_drag(tab: BrowserTab, from: (Int, Int), to: (Int, Int)) {
  point_at_cell(tab, from.0, from.1)
  tab.pointer_down()
  point_at_cell(tab, to.0, to.1)
}

pub fn paint(tab: BrowserTab, from: (Int, Int), to: (Int, Int)) {
  begin_drag(tab, from, to)
  tab.pointer_up()
}

pub fn metal_count(tab: BrowserTab) -> Int { tab.count(css(".cells rect")) }

pub fn hatching(tab: BrowserTab) -> Text { tab.attribute(css(".hatched"), "d") else "" }

pub fn hatched_count(tab: BrowserTab) -> Int { hatching(tab).bytes.count(it => it == 'M') }

// Each figure that a panel lists, as in "Drift: none".
pub fn facts_in(tab: BrowserTab, panel: Str) -> List<Text> {
  labeled(tab, "{panel} dt", "{panel} dd")
}

// The figure that's listed with this label, in any panel.
pub fn fact(tab: BrowserTab, label: Str) -> Text { pick(label, facts_in(tab, ".facts")) }

// The reading of the gauge for "Deflection" or "Peak stress".
pub fn gauge(tab: BrowserTab, label: Str) -> Text {
  pick(label, labeled(tab, ".gauge .muted", ".gauge strong"))
}

// How much of its limit that is.
pub fn gauge_share(tab: BrowserTab, label: Str) -> Text {
  pick(label, labeled(tab, ".gauge .muted", ".gauge .hint"))
}

fn labeled(tab: BrowserTab, labels: Str, figures: Str) -> List<Text> {
  (names, values) = (tab.texts(css(labels)), tab.texts(css(figures)))
  expect names.size == values.size
  List.filled_by(names.size, at => "{names[at]}: {values[at]}")
}

fn pick(label: Str, lines: [Text]) -> Text {
  found = lines.filter_map(line => line.strip_prefix("{label}: "))
  expect found.size == 1
  found[0]
}

// Every cell of the table that compares the arm with the original, row by row.
pub fn comparison_in(tab: BrowserTab) -> List<Text> {
  tab.texts(css(".comparison tbody :is(th, td)"))
}

pub data Compared { original: Text, lightened: Text }

// That table's two figures in the row with this label.
pub fn compared(tab: BrowserTab, label: Str) -> Compared {
  for row in comparison_in(tab).chunks(4) {
    if row is [name, original, lightened, _] and name == label {
      return Compared { original, lightened }
    }
  }

  panic("the table has no such row")
}

pub fn advice_in(tab: BrowserTab) -> Text { tab.texts(css("#lighten .alert")).join("") }

pub fn click_by_hand(tab: BrowserTab, target: Str) {
  tab.point_at(target, 10.0, 10.0)
  tab.pointer_down()
  tab.pointer_up()
}
