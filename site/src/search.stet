// Takes bites, the laziest first, for as long as one can go and keep all the rules.
import ./bending { Pattern }
import ./cut { Cut, is_safe }
import ./flow { Hints }
import ./grid { Cell, Mask, grid_size }
import ./job { Job }
import ./mirror { Mirror, mirrors_of }
import ./section { Section }
import ./thickness { keeps_wall, leaves_wall, wall_lasts }
import ./wall { Wall }

part proofs/search

// A last resort is only taken when none of the other bites can be.
pub fn search(
  section: Section,
  bites: [List<Cell>],
  last_resorts: [List<Cell>],
  job: Job,
  wall: Wall,
  is_outward: Bool,
) -> List<Cut> {
  spec all_bites = bites + last_resorts
  proved require not section.is_empty() and every bite in all_bites { bite.all_distinct(it => it) }
  claim every cut in result {
    keeps_rules(cut, section, job, wall) and is_made_of(cut.removed, all_bites, section)
  }

  claim every bite in all_bites {
    has_to_stay(bite, result.last()?.remaining else section, section, job, wall)
  }

  claim goes_deeper(result)

  // A bite that holds other metal on may come free once that has gone, so go round until none does.
  var progress = Progress(section, job, wall), hints = Hints()
  loop {
    decreases grid_size * grid_size - progress.cuts.size

    count_before = progress.cuts.size
    remaining = copy progress.remaining
    var waiting = laziest_first(bites, remaining, is_outward)
      + laziest_first(last_resorts, remaining, is_outward)
    var at = 0
    while at < waiting.size {
      invariant progress.is_from(section, all_bites, job, wall)
      invariant every bite in waiting { all_bites.has(bite) }

      // Until a bite is taken, each one is either still to be tried, or can't go.
      invariant if progress.cuts.size == count_before {
        progress.remaining == remaining and every bite in all_bites {
          waiting[at..].has(bite) or has_to_stay(bite, remaining, section, job, wall)
        }
      }

      decreases (waiting.size, waiting.size - at)

      // Any later bite may clear the way for one that's too thin, so that keeps its place in line.
      outcome = progress.attempt(waiting[at], edit hints)
      if outcome == :too_thin { at += 1 } else { _ = waiting.remove(at) }
      if outcome == :taken { at = 0 }
    }

    proof few_cuts(progress.cuts)
    if progress.cuts.size == count_before { return progress.cuts }
  }
}

// The cuts so far. The last of them takes `removed` and leaves `remaining`, which `metal` has too.
type Progress {
  section: Section,
  job: Job,
  wall: Wall,
  mirrors: List<Mirror>,
  cuts: List<Cut> = [],
  removed: List<Cell> = [],
  remaining: Section,
  metal: Mask,
}
  claim every mirror: Mirror { @mirrors.has(mirror) == mirror.fits(@section.cells) }
  claim goes_deeper(@cuts) and every cut in @cuts { keeps_rules(cut, @section, @job, @wall) }
  claim @removed == (@cuts.last()?.removed else [])
    and @remaining == (@cuts.last()?.remaining else @section)
  claim @remaining.cells == @section.cells.filter(it => not @removed.has(it))
  claim every cell: Cell { @metal.has(cell) == @remaining.has(cell) }

fn Progress.new(section: Section, job: Job, wall: Wall) -> Progress {
  proved require not section.is_empty()

  Progress {
    section,
    job,
    wall,
    mirrors: mirrors_of(section),
    remaining: section,
    metal: Mask.of(section.cells),
  }
}

spec fn Progress.is_from(
  self,
  section: Section,
  bites: [List<Cell>],
  job: Job,
  wall: Wall,
) -> Bool {
  @section == section
    and @job == job
    and @wall == wall
    and every cut in @cuts { is_made_of(cut.removed, bites, section) }
}

type Outcome = taken | too_thin | refused

// Takes what's left of the bite, if that keeps all the rules.
fn Progress.attempt(edit self, whole: List<Cell>, edit hints: Hints) -> Outcome {
  proved require whole.all_distinct(it => it)
  claim if result == :taken {
    @cuts.size > old @cuts.size
  } else {
    identical(self, old self) and has_to_stay(whole, @remaining, @section, @job, @wall)
  }

  claim @section == old @section and @job == old @job and @wall == old @wall
  claim every bites: List<List<Cell>> {
    if bites.has(whole) and (old self).is_from(@section, bites, @job, @wall) {
      @is_from(@section, bites, @job, @wall)
    }
  }

  bite = whole.filter(cell => @metal.has(cell))
  proof decides(whole, bite, @remaining, @section, @job, @wall)
  if bite.is_empty() { return :refused }
  metal = @metal.minus(bite)
  if not leaves_wall(bite, metal, @wall) { return :too_thin }
  if not @is_mirrored(@remaining.minus(bite)) { return :refused }

  proof removes_in_two_steps(@section.cells, @removed, bite)
  cut = Cut.of(@section, copy @removed + copy bite, @job, edit hints) else return :refused
  proof wall_lasts(@removed, @remaining, bite, cut.remaining, @wall)
  proof takes_it_whole(@removed, cut.removed, whole, @section)
  prove keeps_a_mirror(cut.remaining, @section)
  prove cut.removed.all_distinct(it => it)
  @removed = copy cut.removed
  @remaining = copy cut.remaining
  @metal = metal
  @cuts.push(cut)
  :taken
}

fn Progress.is_mirrored(self, lighter: Section) -> Bool {
  claim result == keeps_a_mirror(lighter, @section)

  @mirrors.is_empty() or @mirrors.any(mirror => mirror.fits_metal(lighter))
}

pub spec fn keeps_rules(cut: Cut, section: Section, job: Job, wall: Wall) -> Bool {
  cut.job == job
    and cut.remaining == section.minus(cut.removed)
    and keeps_wall(cut.removed, cut.remaining, wall)
    and keeps_a_mirror(cut.remaining, section)
}

// Each removed cell is metal from a bite that has been taken whole.
pub spec fn is_made_of(removed: [Cell], bites: [List<Cell>], section: Section) -> Bool {
  opaque

  every cell in removed {
    section.has(cell) and any bite in bites {
      bite.has(cell) and every other in bite {
        if section.has(other) { removed.has(other) }
      }
    }
  }
}

// If the section has any mirrors, what's left of it still has one of them.
pub spec fn keeps_a_mirror(remaining: Section, section: Section) -> Bool {
  opaque

  if any mirror: Mirror { mirror.fits(section.cells) } {
    any mirror: Mirror { mirror.fits(section.cells) and mirror.fits(remaining.cells) }
  }
}

// If any of the bite's metal is left, taking that would break a rule.
pub spec fn has_to_stay(
  bite: [Cell],
  remaining: Section,
  section: Section,
  job: Job,
  wall: Wall,
) -> Bool {
  opaque

  taken = remaining.cells.filter(it => bite.has(it))
  taken.is_empty() or every lighter: Section {
    if lighter.cells == remaining.cells.filter(it => not bite.has(it)) {
      not (is_safe(lighter, job)
        and keeps_wall(taken, lighter, wall)
        and keeps_a_mirror(lighter, section))
    }
  }
}

// Each cut removes all that the one before did and more, and lists no cell twice.
pub spec fn goes_deeper(cuts: [Cut]) -> Bool {
  every i, cut in cuts {
    earlier = if i == 0 { [] } else { cuts[i - 1].removed[..] }
    cut.removed.size > earlier.size
      and cut.removed[..earlier.size] == earlier
      and cut.removed.all_distinct(it => it)
  }
}

// A bite is as lazy as the hardest-working metal that's left in it. Among equals, the ones nearest
// the middle come first if `is_outward`, or else the farthest.
fn laziest_first(bites: [List<Cell>], remaining: Section, is_outward: Bool) -> List<List<Cell>> {
  claim every bite: List<Cell> { result.has(bite) == bites.has(bite) }

  (pattern, metal) = (Pattern.of(remaining), Mask.of(remaining.cells))
  ranks = bites.map(bite => rank(bite.filter(cell => metal.has(cell)), pattern, is_outward))
  List.filled_by(bites.size, at => at).sorted_by(at => ranks[at]).map(at => bites[at])
}

fn rank(cells: [Cell], pattern: Pattern, is_outward: Bool) -> (Int, Int) {
  lever = cells.map(cell => pattern.lever(cell).abs()).max() else return (0, 0)
  off_center =
    cells.sum(cell => (pattern.inertia.count * cell.column - pattern.column_sum).abs()) / cells.size
  (lever, if is_outward { off_center } else { -off_center })
}
