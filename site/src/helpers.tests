import ./cut { Cut }
import ./flow { Hints }
import ./grid { Cell, all_cells }
import ./job { Job }
import ./section { Section }

pub fn cell(column: Int, row: Int) -> Cell { Cell { column, row } }

// Reads a picture in which "#" is metal, from the grid's top left corner.
pub fn drawn(rows: [Str]) -> Section {
  Section.of(all_cells.filter(it => rows.get(it.row)?.bytes.get(it.column) == '#'))
}

pub fn bar(width: Int, height: Int) -> Section {
  Section.of(all_cells.filter(it => it.column < width and it.row < height))
}

pub fn can_cut(section: Section, removed: [Cell], job: Job) -> Bool {
  var hints = Hints()
  Cut.of(section, removed, job, edit hints) is not none
}

// Draws a section, without the empty grid around it.
pub fn picture(section: Section) -> List<Text> {
  bounds = section.bounds() else return []
  List.filled_by(bounds.height(), down => {
    marks = List.filled_by(bounds.width(), right => {
      if section.has(cell(bounds.left + right, bounds.top + down)) { "#" } else { "." }
    })

    marks.join("")
  })
}
