// Takes bites, the laziest first, for as long as one can go and keep all the rules.
import ./bending { Pattern }
import ./cut { Cut }
import ./flow { Hints }
import ./grid { Cell, Mask }
import ./job { Job }
import ./mirror { mirrors_of }
import ./section { Section }
import ./thickness { leaves_wall }
import ./wall { Wall }

// A last resort is only taken when none of the other bites can be.
pub fn search(
  section: Section,
  bites: [List<Cell>],
  last_resorts: [List<Cell>],
  job: Job,
  wall: Wall,
  is_outward: Bool,
) -> List<Cut> {
  mirrors = mirrors_of(section)

  // A bite that holds other metal on may come free once that has gone, so go round until none does.
  var cuts = List<Cut>(), removed = List<Cell>(), hints = Hints()
  loop {
    count_before = cuts.size
    left = section.minus(removed)
    var waiting =
      laziest_first(bites, left, is_outward) + laziest_first(last_resorts, left, is_outward)
    var metal = Mask.of(left.cells), at = 0
    while at < waiting.size {
      bite = waiting[at].filter(cell => metal.has(cell))
      rest = metal.minus(bite)

      // Any later bite may clear the way for this one, so it keeps its place in the line.
      if not leaves_wall(bite, rest, wall) {
        at += 1
        continue
      }

      _ = waiting.remove(at)
      if bite.is_empty() { continue }
      deeper = copy removed + bite
      if not mirrors.is_empty() and not mirrors.any(it => it.fits_metal(section.minus(deeper))) {
        continue
      }

      cuts.push(Cut.of(section, deeper, job, edit hints) else continue)
      removed = deeper
      metal = rest
      at = 0
    }

    if cuts.size == count_before { return cuts }
  }
}

// A bite is as lazy as the hardest-working metal that's left in it. Among equals, the ones nearest
// the middle come first if `is_outward`, or else the farthest.
fn laziest_first(bites: [List<Cell>], left: Section, is_outward: Bool) -> List<List<Cell>> {
  (pattern, metal) = (Pattern.of(left), Mask.of(left.cells))
  ranks = bites.map(bite => rank(bite.filter(cell => metal.has(cell)), pattern, is_outward))
  List.filled_by(bites.size, at => at).sorted_by(at => ranks[at]).map(at => bites[at])
}

fn rank(cells: [Cell], pattern: Pattern, is_outward: Bool) -> (Int, Int) {
  lever = cells.map(cell => pattern.lever(cell).abs()).max() else return (0, 0)
  off_center =
    cells.sum(cell => (pattern.inertia.count * cell.column - pattern.column_sum).abs()) / cells.size
  (lever, if is_outward { off_center } else { -off_center })
}
