// Writes a section's outlines as DXF, in release 12, which is the plainest kind.
import ./contour { contours_of }
import ./job { CellSide }
import ./section { Section }
import ./units { Units }
import ./working_units { in_nanometers }

// The values of $INSUNITS and $MEASUREMENT.
table unit_codes(units: Units) -> (Str, Str) {
  :metric => ("4", "1")
  :inch   => ("1", "0")
}

// The origin is the lower left corner of the box round the metal, and y runs upward.
pub fn dxf_of(section: Section, cell_side: CellSide, units: Units) -> Text {
  require not section.is_empty()

  bounds = section.bounds() else panic("there's some metal")
  (unit, system) = unit_codes(units)

  // Some programs ask for the units all the same, so a comment gives them in words.
  var file = groups([(999, "Lengths are in {units.symbol(:length)}, at full size.")])
  file.add(groups([(0, "SECTION"), (2, "HEADER"), (9, "$ACADVER"), (1, "AC1009")]))
  file.add(groups([(9, "$INSUNITS"), (70, unit), (9, "$MEASUREMENT"), (70, system), (0, "ENDSEC")]))
  file.add(groups([(0, "SECTION"), (2, "ENTITIES")]))
  for contour in contours_of(section) {
    // Group 66 says that vertices follow, and 70 that the line is closed.
    file.add(groups([(0, "POLYLINE"), (8, "0"), (66, "1")]))
    file.add(groups([(10, "0.0"), (20, "0.0"), (30, "0.0"), (70, "1")]))
    for corner in contour.corners {
      x = coordinate((corner.x - bounds.left) * cell_side, units)
      y = coordinate((bounds.bottom + 1 - corner.y) * cell_side, units)
      file.add(groups([(0, "VERTEX"), (8, "0"), (10, x), (20, y), (30, "0.0")]))
    }

    file.add(groups([(0, "SEQEND"), (8, "0")]))
  }

  file + groups([(0, "ENDSEC"), (0, "EOF")])
}

fn coordinate(length: i128, units: Units) -> Text {
  units.convert(:length, in_nanometers(length)).to_fixed(6)
}

// A group is a code on one line, and its value on the next.
fn groups(pairs: [(Int, Str)]) -> Text {
  pairs.map(((code, value)) => "{code}\n{value}\n").join("")
}
