import test_tabs { BrowserTab, css }

pub fn enter(tab: BrowserTab, field: Str, text: Str) {
  tab.type(field, text)
  tab.press("enter")
}

pub fn point_at_cell(tab: BrowserTab, column: Int, row: Int) {
  tab.point_at(css("#board"), F64(column) + 0.5, F64(row) + 0.5)
}

pub fn begin_drag(tab: BrowserTab, from: (Int, Int), to: (Int, Int)) {
  point_at_cell(tab, from.0, from.1)
  tab.pointer_down()
  point_at_cell(tab, to.0, to.1)
}

pub fn paint(tab: BrowserTab, from: (Int, Int), to: (Int, Int)) {
  begin_drag(tab, from, to)
  tab.pointer_up()
}

pub fn metal_count(tab: BrowserTab) -> Int { tab.count(css(".cells rect")) }
