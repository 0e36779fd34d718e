import ./designs { Design }
import ./geometry_model { Part, folds_of, placings }
import ./helpers { bar, cell, picture }
import ./mirror { mirrors_of }

fn pictures(section: Section, free: Section, cutter: Cutter) -> List<Text> {
  bites_of(section, free, cutter, mirrors_of(section))
    .map(bite => picture(Section.of(bite)).join("/"))
}

test "any cutter can skim a face, even at the edge of the grid" {
  faces = bar(4, 3).minus([cell(0, 1), cell(1, 1)])
  expect pictures(bar(4, 3), faces, 6) == ["#..#/..../#..#", "####/..../####"]
  expect pictures(bar(4, 3), faces, 2) == ["#..#/..../#..#", "####/..../####", "##/../##"]
}

test "a pocket has to have room for the whole cutter" {
  middle = bar(2, 2).moved(2, 2) else panic("it fits")
  expect pictures(bar(6, 6), middle, 2) == ["##/##"] and pictures(bar(6, 6), middle, 3).is_empty()
}

test "the bites are those of every placing and its images, and the cutter fits each" (
  seed: u64,
  cutter: Cutter,
) {
  set_time_limit(120s)
  Design { section, kept, .. } = Design.drawn(seed)
  free = section.minus(kept)
  bites = bites_of(section, free, cutter, mirrors_of(section))
  expected = placings(section.cells, cutter, folds_of(section.cells))
    .filter(bite => not bite.is_empty() and not bite.any(it => kept.has(it)))
  expect bites == Set.of(expected).keys()
  for bite in bites {
    part = Part.of(section.minus(bite).cells)
    expect bite.all(it => part.admits(cutter, it))
  }
}
