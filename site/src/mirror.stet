// Mirror symmetry, from left to right or from top to bottom. An arm that has it sags straight down.
import ./grid { Cell, Mask, grid_size }
import ./moments { Moments, x_of, x_times_y, y_of }
import ./section { Section }

part proofs/mirror

type Total = Int where 0 <= it < 2 * grid_size

// An upright mirror swaps two cells of a row whose columns add up to `total`. A level one does the
// same with the rows of a column.
pub data Mirror { is_upright: Bool, total: Total }

pub spec fn Mirror.swaps(self, a: Cell, b: Cell) -> Bool {
  if @is_upright {
    a.row == b.row and a.column + b.column == @total
  } else {
    a.column == b.column and a.row + b.row == @total
  }
}

pub spec fn Mirror.fits(self, cells: [Cell]) -> Bool {
  every a in cells {
    any b in cells { @swaps(a, b) }
  }
}

pub fn mirrors_of(section: Section) -> List<Mirror> {
  claim if not section.is_empty() {
    every mirror: Mirror { result.has(mirror) == mirror.fits(section.cells) }
  }

  claim result.size <= 2 and result.all_distinct(mirror => mirror.is_upright)

  bounds = section.bounds() else return []
  middles: List<Mirror> = [
    Mirror { is_upright: true, total: bounds.left + bounds.right },
    Mirror { is_upright: false, total: bounds.top + bounds.bottom },
  ]
  prove every mirror: Mirror {
    if mirror.fits(section.cells) { middles.has(mirror) }
  }

  middles.filter(mirror => mirror.fits_metal(section))
}

pub fn Mirror.fits_metal(self, section: Section) -> Bool {
  claim result == @fits(section.cells)

  metal = Mask.of(section.cells)
  section.cells.all(cell => @has_image(cell, metal))
}

// The cells whose mirror images are there too.
pub fn Mirror.paired(self, section: Section) -> Section {
  claim every cell: Cell {
    result.has(cell) == (section.has(cell) and any other in section.cells { @swaps(cell, other) })
  }

  claim @fits(result.cells)

  metal = Mask.of(section.cells)
  Section.of(section.cells.filter(cell => @has_image(cell, metal)))
}

fn Mirror.has_image(self, cell: Cell, metal: Mask) -> Bool {
  claim result == any other: Cell { @swaps(cell, other) and metal.has(other) }

  image = if @is_upright {
    Cell.at(@total - cell.column, cell.row)
  } else {
    Cell.at(cell.column, @total - cell.row)
  }

  image is some(other) and metal.has(other)
}

// Drift is in proportion to Ixy. Mirror images are also as far from the balance point as each
// other.
pub proof fn symmetry_stops_drift(section: Section, mirror: Mirror) {
  spec cells = section.cells

  require mirror.fits(cells)

  claim Moments.of(cells).product == 0
  claim every a: Cell {
    every b: Cell {
      if mirror.swaps(a, b) { are_opposite(a, b, cells) }
    }
  }

  balances_on_mirror(section, mirror)
  cancels_out(cells, mirror, it => x_times_y(it, cells))
}

pub spec fn are_opposite(a: Cell, b: Cell, cells: [Cell]) -> Bool {
  (x_of(a, cells) == -x_of(b, cells) and y_of(a, cells) == y_of(b, cells))
    or (x_of(a, cells) == x_of(b, cells) and y_of(a, cells) == -y_of(b, cells))
}
