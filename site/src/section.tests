import ./helpers { bar, cell, drawn, picture }

test "a cell that's painted twice counts once" {
  section = bar(2, 2).plus([cell(1, 1), cell(2, 1), cell(2, 1)])
  expect picture(section) == ["##.", "###"]
  expect section.area(3).to_int() == 45
}

test "erasing an empty cell changes nothing" {
  expect picture(bar(2, 2).minus([cell(1, 0), cell(9, 9)])) == ["#.", "##"]
}

test "a section moves as far as the edge, and no further" {
  section = drawn(["#.", "##"])
  expect section.moved(30, 5)?.bounds() == Bounds { left: 30, top: 5, right: 31, bottom: 6 }
  expect section.moved(31, 5) is none
  expect section.moved(0, -1) is none
}

expect Section.of([]).bounds() is none
