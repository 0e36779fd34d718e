import ./designs { Design }
import ./helpers { bar }
import ./model { Model }

test "the groups come laziest first" (seed: u64, is_outward: Bool) {
  Design { section, job, .. } = Design.drawn(seed)
  model = Model.of(section.cells, job)
  energies = twin_groups(section, section, is_outward).map(group => model.energy_in(group[0]))
  for i in 1..energies.size { expect energies[i - 1] <= energies[i] * (1.0 + 1e-9) }
}

test "among equals, hollowing works outward and cutting works inward" {
  for (is_outward, columns) in [(true, [2, 1, 0]), (false, [0, 1, 2])] {
    groups = twin_groups(bar(5, 1), bar(5, 1), is_outward)
    expect groups.map(group => group[0].column) == columns
  }
}
