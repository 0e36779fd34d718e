import random
import ./geometry_model { Part }
import ./helpers { bar, drawn }

// The thickest wall that a cut leaves, or 0. In the picture, "x" is a removed cell.
fn wall_after_cut(rows: [Str]) -> Int {
  removed = drawn(rows.map(row => row.replace("#", ".").replace("x", "#")).map(row => row[..]))
  [1, 2, 3, 4].count(wall => leaves_wall(removed.cells, Mask.of(drawn(rows).cells), wall))
}

test "a web, a fin or a bridge has to be as thick as the wall" {
  expect wall_after_cut(["x#x"]) == 1
    and wall_after_cut(["x##."]) == 2
    and wall_after_cut(["x", "#", "#", "#"]) == 3
  expect wall_after_cut(["x####."]) == 4
}

test "all that's off the grid is empty" { expect wall_after_cut(["##x"]) == 2 }

test "a neck is too thin, whether its blocks share an edge, a corner cell or just a corner" {
  expect wall_after_cut(["###..", "###x.", "..###", "..###"]) == 1
  expect wall_after_cut(["###..", "###x.", "#####", "..###", "..###"]) == 1
  expect wall_after_cut(["##..", "##x.", "..##", "..##"]) == 0
}

test "a corner isn't thin, and nor is painted metal that's out of the cut's reach" {
  expect wall_after_cut(["####x", "#####", "#####", "#####", "#####"]) == 4
  expect wall_after_cut(["x####.#.#", "#########", "#####", "#####", "#####"]) == 4
}

test "the check agrees with a search for paths, anywhere on the grid" (seed: u64, wall: Wall) {
  var rng = random.new(seed), metal = bar(32, 32)
  for _ in 0..rng.below(60) {
    gap = bar(1 + rng.below(6), 1 + rng.below(6))
    (right, down) = (rng.below(36) - 4, rng.below(36) - 4)
    metal = metal.minus(gap.cells.filter_map(it => it.shifted(right, down)))
  }

  (part, mask) = (Part.of(metal.cells), Mask.of(metal.cells))
  empty = metal.inverse().cells
  expect empty.filter(it => leaves_wall([it], mask, wall))
    == empty.filter(it => part.keeps_wall(wall, it))
}
