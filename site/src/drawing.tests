import ./helpers { cell, drawn, picture }

fn hook() -> Drawing {
  Drawing { metal: drawn(["#.", "#.", "##"]) }.painted([cell(0, 0), cell(1, 0)], :keep)
}

test "only metal can be kept, and painting or erasing it releases it" {
  expect hook().kept.cells == [cell(0, 0)]
  expect hook().painted([cell(0, 0)], each(Ink.metal, Ink.erase)).kept.is_empty()
}

test "a move stops at the edge, and takes the kept cells along" {
  moved = hook().moved(99, -99)
  expect picture(moved.metal) == ["#.", "#.", "##"]
  expect moved.kept.cells == [cell(30, 0)]
}

test "a shape turns clockwise, and mirrors from left to right" {
  expect picture(hook().flipped(:quarter_turn).metal) == ["###", "#.."]
  expect picture(hook().flipped(:mirror).metal) == [".#", ".#", "##"]
  expect hook().flipped(:mirror).kept.cells == [cell(31, 0)]
}
