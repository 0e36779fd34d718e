// A seam is the joints round some part of a section. They carry all of that part's pull, as shear.
// flow.stet looks for a seam that's too busy, and this checks whatever it answers.
import ./bending { Pattern }
import ./flow { Flows, Hints, share_out }
import ./grid { Cell, Mask, grid_size }
import ./inertia { shifted_sums }
import ./moments { Moments }
import ./section { Section, is_shift }
import ./statics { lever_at }

part proofs/seam

pub spec fn pull_of(part: Mask, cells: [Cell]) -> Int {
  cells.sum(cell => if part.has(cell) { lever_at(cells, cell, 0, 0) } else { 0 })
}

// The joints that have the part on just one side. Each belongs to the cell that's above it or to
// its left, and this counts those of `owners`.
pub spec fn joints_round(part: Mask, owners: [Cell], cells: [Cell]) -> Int {
  owners.sum(cell => crossing(part, cell, 1, 0, cells) + crossing(part, cell, 0, 1, cells))
}

spec fn crossing(part: Mask, cell: Cell, right: Int, down: Int, cells: [Cell]) -> Int {
  next = cell.shifted(right, down) else return 0
  if cells.has(next) and part.has(next) != part.has(cell) { 1 } else { 0 }
}

pub data Seam { pull: Int, joints: Int } where pull >= 0 and joints >= 0

// A joint that carries nothing, and so has no shear.
pub const idle = Seam { pull: 0, joints: 1 }

pub spec fn Seam.is_round(self, part: Mask, cells: [Cell]) -> Bool {
  @pull == pull_of(part, cells).abs() and @joints == joints_round(part, cells, cells)
}

// No seam of the section has more pull on each joint than this one.
pub spec fn Seam.is_unbeaten(self, cells: [Cell]) -> Bool {
  every part: Mask {
    pull_of(part, cells).abs() * @joints <= @pull * joints_round(part, cells, cells)
  }
}

// No seam of the section beats this one, which is one of them unless nothing pulls at all.
pub spec fn Seam.is_worst(self, cells: [Cell]) -> Bool {
  @is_unbeaten(cells)
    and (self == idle or (@pull > 0 and any part: Mask { @is_round(part, cells) }))
}

// Their worst seams have the same pull on each joint.
pub spec fn has_same_shear(before: Section, after: Section) -> Bool {
  every a: Seam {
    every b: Seam {
      if a.is_worst(before.cells) and b.is_worst(after.cells) {
        a.pull * b.joints == b.pull * a.joints
      }
    }
  }
}

pub proof fn moving_keeps_shear(before: Section, after: Section, right: Int, down: Int) {
  require is_shift(before.cells, after.cells, right, down)
  require Moments.of(before.cells) == Moments.of(after.cells)
  claim has_same_shear(before, after)

  // A move can be undone, so a seam is unbeaten in both sections or in neither.
  prove every seam: Seam {
    if seam.is_unbeaten(before.cells) { seam.is_unbeaten(after.cells) }
  } by {
    stays_unbeaten(seam, before, after, right, down)
  }

  prove every seam: Seam {
    if seam.is_unbeaten(after.cells) { seam.is_unbeaten(before.cells) }
  } by {
    stays_unbeaten(seam, after, before, -right, -down)
  }
}

// Apart from one that's hinted at, each seam that's found has fewer joints than the one before, and
// the grid has fewer than this.
pub const most_searches = 2 * grid_size * grid_size

pub fn worst_seam(section: Section, pattern: Pattern) -> Seam {
  proved require pattern == Pattern.of(section)
  claim result.is_worst(section.cells)

  var seam = idle, hints = Hints()
  for _ in 0..most_searches {
    seam = seam.beaten_in(section, pattern, edit hints) else return seam
  }

  panic("a seam can't have more joints than the grid")
}

// Returns a seam of the section that has more pull on each joint than this one, if there is one.
pub fn Seam.beaten_in(self, section: Section, pattern: Pattern, edit hints: Hints) -> Seam? {
  proved require pattern == Pattern.of(section)
  claim if result is some(busier) {
    (any part: Mask { busier.is_round(part, section.cells) })
      and busier.pull * @joints > @pull * busier.joints
  } else {
    @is_unbeaten(section.cells)
  }

  // The pulls are multiplied by `joints`, so that each joint's strength is a whole number.
  cells = section.cells
  var pulls = List.filled(grid_size * grid_size, 0)
  for cell in cells { pulls[cell.index()] = pattern.lever(cell) * @joints }

  match share_out(section, pulls, @pull, edit hints) {
    :carried(flows) => {
      if not balances(section, pulls, flows, @pull) { panic("the flows carry every pull") }
      prove every part: Mask { total(part, cells, pulls) == pull_of(part, cells) * @joints } by {
        totals_scale(part, cells, cells, pulls, @joints)
      }

      none
    }
    :stranded(part) => {
      seam = Seam.round(part, section, pattern)
      if seam.pull * @joints <= @pull * seam.joints { panic("a stranded part is overloaded") }
      seam
    }
  }
}

fn Seam.round(part: Mask, section: Section, pattern: Pattern) -> Seam {
  proved require pattern == Pattern.of(section)
  claim result.is_round(part, section.cells)

  metal = Mask.of(section.cells)
  var pull = 0, joints = 0
  for at, cell in section.cells {
    invariant joints == joints_round(part, section.cells[..at], section.cells)

    if part.has(cell) { pull += pattern.lever(cell) }
    if is_crossed(part, cell, 1, 0, metal) { joints += 1 }
    if is_crossed(part, cell, 0, 1, metal) { joints += 1 }
  }

  Seam { pull: pull.abs(), joints }
}

fn is_crossed(part: Mask, cell: Cell, right: Int, down: Int, metal: Mask) -> Bool {
  cell.shifted(right, down) is some(next) and metal.has(next) and part.has(next) != part.has(cell)
}

// Whether the flows take away every cell's pull, with no more than `strength` in any joint.
fn balances(section: Section, pulls: [Int], flows: Flows, strength: Int) -> Bool {
  require pulls.size == grid_size * grid_size and strength >= 0
  spec cells = section.cells
  claim if result {
    every part: Mask {
      total(part, cells, pulls).abs() <= strength * joints_round(part, cells, cells)
    }
  }

  metal = Mask.of(section.cells)
  var unpassed: List<Int> = pulls
  for at, cell in section.cells {
    invariant unpassed.size == grid_size * grid_size
    invariant every part: Mask {
      (total(part, cells, unpassed) - total(part, cells, pulls)).abs()
        <= strength * joints_round(part, cells[..at], cells)
    }

    pass_on(edit unpassed, cell, 1, 0, flows, strength, section, metal)
    pass_on(edit unpassed, cell, 0, 1, flows, strength, section, metal)
  }

  section.cells.all(cell => unpassed[cell.index()] == 0)
}

// A joint changes a part's total only if the part is on just one side of it.
fn pass_on(
  edit pulls: List<Int>,
  cell: Cell,
  right: Int,
  down: Int,
  flows: Flows,
  strength: Int,
  section: Section,
  metal: Mask,
) {
  spec cells = section.cells
  proved require pulls.size == grid_size * grid_size and strength >= 0 and section.has(cell)
  proved require every other: Cell { metal.has(other) == section.has(other) }
  claim pulls.size == grid_size * grid_size
  claim every part: Mask {
    (total(part, cells, pulls) - total(part, cells, old pulls)).abs()
      <= strength * crossing(part, cell, right, down, cells)
  }

  next = cell.shifted(right, down) else return
  if not metal.has(next) { return }
  amount = flows.between(cell.index(), next.index()).clamp(-strength, strength)
  pulls[cell.index()] -= amount
  pulls[next.index()] += amount
}
