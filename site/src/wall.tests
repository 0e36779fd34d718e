import ./helpers { bar, cell, drawn, picture }

fn wall_of(section: Section, depth: Wall) -> List<Text> {
  picture(Section.of(outer_wall(section, depth)))
}

test "a wall is as thick at the edge of the grid as in the middle" {
  section = bar(6, 5).moved(each(0, 9, 26), each(0, 9, 27)) else panic("it fits")
  expect wall_of(section, 1) == ["######", "#....#", "#....#", "#....#", "######"]
  expect wall_of(section, 2) == ["######", "######", "##..##", "######", "######"]
}

test "a slot has a wall around it, and an enclosed hole doesn't" {
  expect wall_of(bar(7, 6).minus([cell(3, 0), cell(3, 1), cell(3, 2)]), 1)
    == ["###.###", "#.#.#.#", "#.#.#.#", "#.###.#", "#.....#", "#######"]
  expect wall_of(bar(7, 6).minus([cell(3, 1), cell(3, 2)]), 1)
    == ["#######", "#.....#", "#.....#", "#.....#", "#.....#", "#######"]
}

test "air doesn't get in by a corner" {
  expect wall_of(drawn([".####", "#.###", "#####", "#####", "#####"]), 1)
    == [".####", "#...#", "#...#", "#...#", "#####"]
}
