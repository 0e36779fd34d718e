import test_tabs { BrowserTab, css }

pub fn enter(tab: BrowserTab, field: Str, text: Str) {
  tab.type(field, text)
  tab.press("enter")
}

pub fn point_at_cell(tab: BrowserTab, column: Int, row: Int) {
  tab.point_at(css("#board"), F64(column) + 0.5, F64(row) + 0.5)
}

pub fn begin_drag(tab: BrowserTab, from: (Int, Int), to: (Int, Int)) {
  point_at_cell(tab, from.0, from.1)
  tab.pointer_down()
  point_at_cell(tab, to.0, to.1)
}

pub fn paint(tab: BrowserTab, from: (Int, Int), to: (Int, Int)) {
  begin_drag(tab, from, to)
  tab.pointer_up()
}

pub fn metal_count(tab: BrowserTab) -> Int { tab.count(css(".cells rect")) }

pub fn hatching(tab: BrowserTab) -> Text { tab.attribute(css(".hatched"), "d") else "" }

pub fn hatched_count(tab: BrowserTab) -> Int { hatching(tab).bytes.count(it => it == 'M') }

pub fn comparison_in(tab: BrowserTab) -> List<Text> {
  tab.texts(css(".comparison tbody :is(th, td)"))
}

pub fn advice_in(tab: BrowserTab) -> Text { tab.texts(css("#lighten .alert")).join("") }

pub fn click_by_hand(tab: BrowserTab, target: Str) {
  tab.point_at(target, 10.0, 10.0)
  tab.pointer_down()
  tab.pointer_up()
}
