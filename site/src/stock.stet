// Shapes to start from. They're stout, so that there's something to take away.
import ./grid { all_cells, grid_size }
import ./section { Section }

pub table Stock | label: Str {
  bar           | "Bar"
  round         | "Round"
  tube          | "Tube"
  i_beam        | "I-beam"
  channel       | "Channel"
  tee           | "Tee"
  angle         | "Angle"
  zed           | "Zed"
}

pub fn Stock.section(self) -> Section {
  middle = F64(grid_size - 1) / 2.0
  Section.of(all_cells.filter(cell => @covers(F64(cell.column) - middle, F64(cell.row) - middle)))
}

// `x` and `y` are in cells, to the right of the grid's middle and below it.
fn Stock.covers(self, x: F64, y: F64) -> Bool {
  (across, along) = (x.abs(), y.abs())
  match self {
    :bar => across < 8.0 and along < 12.0
    :round => x.hypot(y) < 13.0
    :tube => across < 10.0 and along < 13.0 and (across > 6.0 or along > 9.0)
    :i_beam => across < 10.0 and along < 13.0 and (across < 3.0 or along > 8.0)
    :channel => across < 8.0 and along < 13.0 and (x < -3.0 or along > 8.0)
    :tee => across < 12.0 and along < 13.0 and (across < 3.0 or y < -7.0)
    :angle => across < 10.0 and along < 14.0 and (x < -2.0 or y > 6.0)
    :zed => across < 11.0 and along < 15.0 and (across < 4.0 or (along > 9.0 and x * y > 0.0))
  }
}

expect Stock.bar.section().count() == 16 * 24
expect Stock.angle.section().count() == 8 * 28 + 12 * 8
