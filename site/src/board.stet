// The grid, with the section on it.
import ./bending { Arm }
import ./grid { grid_size }
import ./heat { Measure, patches }
import ./marks { Marks }
import ./outline { fill_path }

pub view Board(arm: Arm?, measure: Measure) {
  <svg
    id="board"
    class="blueprint"
    viewBox="0 0 {grid_size} {grid_size}"
    role="img"
    aria-label="Cross section"
  >
    <defs>
      <pattern id="ruling" width="1" height="1" patternUnits="userSpaceOnUse">
        <path d="M0 0h1v1h-1z"/>
      </pattern>
      <pattern id="crosses" width="1" height="1" patternUnits="userSpaceOnUse">
        <path d="M.3 .3l.4 .4M.7 .3l-.4 .4"/>
      </pattern>
    </defs>
    if arm is some(loaded) { <Cells arm={loaded} measure={measure}/> }
    <rect width={grid_size} height={grid_size} fill="url(#ruling)"/>
    if arm is some(loaded) { <Marks arm={loaded}/> }
  </svg>
}

view Cells(arm: Arm, measure: Measure) {
  <g class="cells">
    for patch in patches(arm, measure) key patch.cell.index() {
      color = patch.color
      <rect
        x={patch.cell.column}
        y={patch.cell.row}
        width="1"
        height="1"
        fill="rgb({color.red} {color.green} {color.blue})"
      />
    }
  </g>
  <path class="overstressed" d={fill_path(arm.overstressed())} fill="url(#crosses)"/>
}
