// Shapes, arms and jobs that the tests of the rules share.
import ./bending { Arm }
import ./cut { Cut }
import ./exact_units { millimeter, newton }
import ./flow { Hints }
import ./grid { Cell, all_cells }
import ./job { Job }
import ./section { Section }

pub fn cell(column: Int, row: Int) -> Cell { Cell { column, row } }

// Reads a picture in which "#" is metal, from the grid's top left corner.
pub fn drawn(rows: [Str]) -> Section {
  Section.of(all_cells.filter(it => rows.get(it.row)?.bytes.get(it.column) == '#'))
}

pub fn bar(width: Int, height: Int) -> Section {
  Section.of(all_cells.filter(it => it.column < width and it.row < height))
}

// Its cells are 10 mm and it's 1 m long, which keeps the sums easy. Its load is in newtons.
pub fn steel_job(load: Int) -> Job {
  Job {
    material: :mild_steel,
    cell_side: 10 * millimeter,
    length: 1000 * millimeter,
    load: load * newton,
  }
}

pub fn arm_of(section: Section, job: Job) -> Arm { Arm.of(section, job) else panic("it's empty") }

pub fn can_cut(section: Section, removed: [Cell], job: Job) -> Bool {
  var hints = Hints()
  Cut.of(section, removed, job, edit hints) is not none
}

// Draws a section, without the empty grid around it.
pub fn picture(section: Section) -> List<Text> {
  bounds = section.bounds() else return []
  List.filled_by(bounds.height(), down => {
    marks = List.filled_by(bounds.width(), right => {
      if section.has(cell(bounds.left + right, bounds.top + down)) { "#" } else { "." }
    })

    marks.join("")
  })
}
