import ./helpers { bar, cell, drawn }

expect holds_together(bar(1, 1))
expect holds_together(bar(32, 32))
expect holds_together(drawn(["#####", "....#", "###.#", "#...#", "#####"]))
expect not holds_together(Section.of([]))

test "a corner doesn't hold two cells together" { expect not holds_together(drawn(["#.", ".#"])) }

test "an island inside a tube is loose" {
  expect not holds_together(drawn(["#####", "#...#", "#.#.#", "#...#", "#####"]))
}

test "the grid doesn't wrap around" {
  expect not holds_together(Section.of([cell(31, 0), cell(0, 1)]))
}
