import ./beam_model { Model }
import ./cutter { Cutter, bites_of }
import ./designs { Design }
import ./exact_units { newton }
import ./helpers { bar, cell }

test "the bites come laziest first" (seed: u64, cutter: Cutter, is_outward: Bool) {
  Design { section, job, .. } = Design.drawn(seed)
  model = Model.of(section.cells, job)
  energies = laziest_first(bites_of(section, section, cutter, []), section, is_outward)
    .map(bite => bite.map(it => model.energy_in(it)).max() else panic("a bite has some metal"))
  for i in 1..energies.size { expect energies[i - 1] <= energies[i] * (1.0 + 1e-9) }
}

test "among equals, hollowing works outward and cutting works inward" {
  row = bar(5, 1)
  for (is_outward, columns) in [(true, [2, 1, 0]), (false, [0, 1, 2])] {
    bites = laziest_first(bites_of(row, row, 1, mirrors_of(row)), row, is_outward)
    expect bites.map(bite => bite[0].column) == columns
  }
}

// The laziest cell is one in from the face, so it has to wait for the one beside it.
test "a bite that the wall held back goes as soon as it can, before harder-working ones" {
  section = bar(8, 9).minus([cell(7, 0)])
  (inner, outer, busy) = (cell(1, 4), cell(0, 4), cell(4, 8))
  bites: List<List<Cell>> = [[busy], [outer], [inner]]
  expect laziest_first(bites, section, true) == [[inner], [outer], [busy]]
  cuts = search(section, bites, [], Job { load: newton }, 2, true)
  expect cuts.last()?.removed == [outer, inner, busy]
}
