import ./beam_model { Model }
import ./designs { Design }

test "hints that are left over from other designs don't change what's safe" (seeds: [u64; 4]) {
  var hints = Hints()
  for seed in seeds {
    Design { section, job, .. } = Design.drawn(seed)
    is_allowed = Cut.of(section, [], job, edit hints) is not none
    expect is_allowed == (Model.of(section.cells, job).usage(job) <= 1.0)
  }
}
