// A plain model of pieces, holes, walls, cutters and mirrors, which shares no code with the page's.
import ./grid { Cell }
import ./model_grid { margin, place, places_of, span, steps }

// The places that can be reached from `start` without going between metal and air.
fn flood(metal: [Bool], start: Int) -> List<Bool> {
  var reached = List.filled(span * span, false), waiting: List<Int> = [start]
  while waiting.pop() is some(at) {
    if metal.get(at) != metal[start] or reached[at] { continue }
    reached[at] = true
    waiting.extend([at - 1, at + 1, at - span, at + span])
  }

  reached
}

pub fn first_piece(cells: [Cell]) -> List<Cell> {
  start = cells.first() else return []
  reached = flood(places_of(cells), place(start.column, start.row))
  cells.filter(it => reached[place(it.column, it.row)])
}

pub fn has_hole(cells: [Cell]) -> Bool {
  flood(places_of(cells), 0).count(it => it) + cells.size < span * span
}

// How many pieces there are, together with the holes that each of them has.
pub fn count_pieces_and_holes(cells: [Cell]) -> Int {
  piece = first_piece(cells)
  if piece.is_empty() { return 0 }
  metal = places_of(piece)
  var seen = copy metal, airs = 0
  for at in 0..span * span {
    if seen[at] { continue }
    airs += 1
    for other, is_reached in flood(metal, at) {
      if is_reached { seen[other] = true }
    }
  }

  // The open air stands for the piece itself.
  airs + count_pieces_and_holes(cells.filter(it => not piece.has(it)))
}

// The empty places that the open air reaches.
pub type Air { reached: List<Bool> }

pub fn Air.around(cells: [Cell]) -> Air { Air { reached: flood(places_of(cells), 0) } }

pub fn Air.is_within(self, depth: Int, cell: Cell) -> Bool {
  for down in -depth..=depth {
    for right in -depth..=depth {
      if @reached[place(cell.column + right, cell.row + down)] { return true }
    }
  }

  false
}

// The metal that a cut leaves, as the shop would judge it.
pub type Part { metal: List<Bool> }

pub fn Part.of(cells: [Cell]) -> Part { Part { metal: places_of(cells) } }

// Empty places join the cell to each empty place that's within the wall of it, without leaving the
// rectangle that the two span.
pub fn Part.keeps_wall(self, wall: Int, cell: Cell) -> Bool {
  for row in cell.row - wall..=cell.row + wall {
    for column in cell.column - wall..=cell.column + wall {
      if not @metal[place(column, row)] and not @joins(cell, column, row) { return false }
    }
  }

  true
}

fn Part.joins(self, cell: Cell, column: Int, row: Int) -> Bool {
  var reached: List<Int> = [place(cell.column, cell.row)], done = 0
  while reached.get(done) is some(at) {
    if at == place(column, row) { return true }
    for step in steps {
      (x, y) = ((at + step) % span - margin, (at + step) / span - margin)
      is_inside = (x - column) * (x - cell.column) <= 0 and (y - row) * (y - cell.row) <= 0
      if is_inside and not @metal[at + step] and not reached.has(at + step) {
        reached.push(at + step)
      }
    }

    done += 1
  }

  false
}

// Some square as wide as the cutter has the cell in it, and no metal.
pub fn Part.admits(self, cutter: Int, cell: Cell) -> Bool {
  square(cell.column, cell.row, cutter).any(((x, y)) => {
    square(x - cutter + 1, y - cutter + 1, cutter).all(((a, b)) => not @metal[place(a, b)])
  })
}

fn square(left: Int, top: Int, width: Int) -> List<(Int, Int)> {
  List.filled_by(width * width, at => (left + at % width, top + at / width))
}

// A mirror through the middle of the box round some metal. `sum` is that of the box's two ends.
pub type Fold { is_sideways: Bool, sum: Int }

fn Fold.image(self, x: Int, y: Int) -> (Int, Int) {
  if @is_sideways { (@sum - x, y) } else { (x, @sum - y) }
}

pub fn Fold.fits(self, cells: [Cell]) -> Bool {
  metal = places_of(cells)
  cells.all(it => {
    (x, y) = @image(it.column, it.row)
    metal[place(x, y)]
  })
}

// The ways in which the metal is its own mirror image.
pub fn folds_of(cells: [Cell]) -> List<Fold> {
  folds = [true, false].map(is_sideways => {
    lines = cells.map(it => if is_sideways { it.column } else { it.row }).sorted()
    Fold { is_sideways, sum: lines[0] + lines[lines.size - 1] }
  })

  folds.filter(fold => fold.fits(cells))
}

// The metal under each placing of the cutter, together with its images in these folds.
pub fn placings(cells: [Cell], cutter: Int, folds: [Fold]) -> List<List<Cell>> {
  metal = places_of(cells)
  square(1 - cutter, 1 - cutter, 31 + cutter).map(((left, top)) => {
    var under = square(left, top, cutter)
    for fold in folds { under.extend(under.map(((x, y)) => fold.image(x, y))) }
    taken =
      under.filter_map(((x, y)) => Cell.at(x, y)).filter(it => metal[place(it.column, it.row)])
    Set.of(taken).keys().sorted_by(it => it.index())
  })
}
