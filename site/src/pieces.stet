// Whether a section holds together. Cells are joined by a whole edge, and never by just a corner.
import ./grid { Cell, Mask, grid_size }
import ./section { Section }

pub spec fn shares_edge(a: Cell, b: Cell) -> Bool {
  (a.column - b.column).abs() + (a.row - b.row).abs() == 1
}

// No metal outside `part` is joined to metal inside it.
pub spec fn comes_away(section: Section, part: Mask) -> Bool {
  every a in section.cells {
    every b in section.cells {
      if part.has(a) and shares_edge(a, b) { part.has(b) }
    }
  }
}

// There's some metal, and the only part that comes away with its first cell is the whole of it.
pub spec fn is_one_piece(section: Section) -> Bool {
  section.cells.size > 0 and every part: Mask {
    if part.has(section.cells[0]) and comes_away(section, part) {
      every cell in section.cells { part.has(cell) }
    }
  }
}

pub fn holds_together(section: Section) -> Bool {
  claim result == is_one_piece(section)

  start = section.cells.first() else return false
  piece = piece_at(section, start)
  section.cells.all(cell => piece.has(cell))
}

// The metal that's joined to `start`.
pub fn piece_at(section: Section, start: Cell) -> Mask {
  require section.has(start)
  claim result.has(start) and comes_away(section, result)
  claim every cell: Cell {
    if result.has(cell) { is_joined(section, start, cell) }
  }

  metal = Mask.of(section.cells)
  var reached = Mask.of([start]), found: List<Cell> = [start], done: Size = 0
  while done < found.size {
    invariant every cell: Cell { reached.has(cell) == found.has(cell) }

    // Nothing is found that isn't joined to the start.
    invariant every cell in found { section.has(cell) and is_joined(section, start, cell) }

    // Once every cell that was found is done, this says that the piece comes away.
    invariant every i in 0..done { is_surrounded(section, reached, found[i]) }
    decreases grid_size * grid_size - done

    proof pigeonhole_in_range(found, cell => cell.index(), 0, grid_size * grid_size)
    from = found[done]
    beside = neighbors(from)
    for at, next in beside {
      invariant every cell in found { section.has(cell) and is_joined(section, start, cell) }
      invariant every i in 0..done { is_surrounded(section, reached, found[i]) }
      invariant found.all_distinct(cell => cell)
      invariant every i in 0..at {
        if section.has(beside[i]) { reached.has(beside[i]) }
      }

      if metal.has(next) and not reached.has(next) {
        reached.add(next)
        found.push(next)
      }
    }

    done += 1
  }

  reached
}

pub spec fn is_joined(section: Section, start: Cell, cell: Cell) -> Bool {
  every part: Mask {
    if part.has(start) and comes_away(section, part) { part.has(cell) }
  }
}

spec fn is_surrounded(section: Section, reached: Mask, cell: Cell) -> Bool {
  every other in section.cells {
    if shares_edge(cell, other) { reached.has(other) }
  }
}

fn neighbors(cell: Cell) -> List<Cell> {
  claim every other: Cell { result.has(other) == shares_edge(cell, other) }

  var found = List<Cell>()
  if cell.shifted(0, -1) is some(above) { found.push(above) }
  if cell.shifted(0, 1) is some(below) { found.push(below) }
  if cell.shifted(-1, 0) is some(left) { found.push(left) }
  if cell.shifted(1, 0) is some(right) { found.push(right) }
  found
}
