import test_tabs { BrowserTab, css, open_tab }

with test_tabs

fn labels(tab: BrowserTab) -> List<Text> { tab.texts(css(".legend span")) }

fn strip_ends(tab: BrowserTab) -> List<Text?> {
  ["first", "last"].map(end => tab.attribute(css(".legend rect:{end}-child"), "fill"))
}

fn color_of(tab: BrowserTab, column: Int, row: Int) -> Text? {
  tab.attribute(css(".cells [x='{column}'][y='{row}']"), "fill")
}

test "a tee has less tension than compression, and the other way round when it's upside down" {
  tab = open_tab("/")
  tab.click("Tee")
  expect labels(tab) == ["Compression 33.1 MPa", "Tension 17.3 MPa"]
  expect strip_ends(tab) == [color_of(tab, 15, 28), color_of(tab, 15, 3)]
  expect color_of(tab, 15, 28) == "rgb(30 104 214)" and color_of(tab, 15, 3) == "rgb(246 164 101)"

  for _ in 0..2 { tab.click("Turn") }
  expect labels(tab) == ["Compression 17.3 MPa", "Tension 33.1 MPa"]
  expect strip_ends(tab) == [color_of(tab, 15, 28), color_of(tab, 15, 3)]
}
