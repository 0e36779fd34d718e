import ./helpers { bar, picture }
import ./pieces { holds_together }

fn dragged(tool: Tool, from: (Int, Int), to: (Int, Int)) -> Section {
  stroke = Stroke(tool, :metal, Spot { column: from.0, row: from.1 })
  stroke.extended(Spot { column: to.0, row: to.1 }).applied(Drawing.of(bar(0, 0))).metal
}

test "a brush stroke joins its two ends with one piece of metal" (from: Cell, to: Cell) {
  metal = dragged(:brush, (from.column, from.row), (to.column, to.row))
  expect metal.has(from) and metal.has(to) and holds_together(metal)
}

test "a click paints one cell" {
  expect dragged(each(Tool.brush, Tool.box, Tool.oval), (3, 4), (3, 4)).cells
    == [Cell { column: 3, row: 4 }]
}

test "a box or an oval can be dragged out from any corner" {
  expect picture(dragged(:box, (5, 5), (3, 6))) == ["###", "###"]
  expect picture(dragged(:oval, (0, 3), (5, 0))) == [".####.", "######", "######", ".####."]
}

test "the part of a stroke that's off the grid paints nothing" {
  expect picture(dragged(:box, (1, 0), (-9, -9))) == ["##"]
  expect picture(dragged(:brush, (30, 2), (50, 2))) == ["##"]
}
