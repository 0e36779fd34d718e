// The grid, with the section on it.
import ./bending { Arm }
import ./easel
import ./grid { Cell, grid_size }
import ./heat { Measure, patches }
import ./marks { Marks }
import ./outline { fill_path, outline_path }
import ./stress_limit { overstressed }

pub view Board(arm: Arm?, measure: Measure, hatched: [Cell]) {
  <svg
    id="board"
    class="blueprint"
    class.moving={easel.tool == :move}
    viewBox="0 0 {grid_size} {grid_size}"
    role="application"
    tabindex="0"
    aria-describedby="board-keys"
    aria-label="Cross section"
    on.keydown={easel.hear_key(event)}
    on.blur={easel.lose_focus()}
    on.pointerdown={easel.press(event)}
    on.pointermove={easel.drag(event)}
    on.pointerup={easel.release(event)}
    on.pointercancel={easel.interrupt(event)}
    on.pointerleave={easel.leave(event)}
    on.contextmenu={event.prevent_default()}
  >
    <defs>
      <Tile id="ruling" path="M0 0h1v1h-1z"/>
      <Tile id="crosses" path="M.3 .3l.4 .4M.7 .3l-.4 .4"/>
      <Tile id="rivets" path="M.5 .5h0"/>
      <Tile id="hatching" path="M-.5 .5l1-1M0 1l1-1M.5 1.5l1-1"/>
    </defs>
    if arm is some(loaded) { <Cells arm={loaded} measure={measure}/> }
    <rect width={grid_size} height={grid_size} fill="url(#ruling)"/>
    <path class="hatched" d={fill_path(hatched)} fill="url(#hatching)"/>
    <path class="hatched-edge" d={outline_path(hatched)}/>
    <path class="kept" d={fill_path(easel.shown.kept.cells)} fill="url(#rivets)"/>
    <path class="kept-edge" d={outline_path(easel.shown.kept.cells)}/>
    if arm is some(loaded) { <Marks arm={loaded}/> }
    if easel.cursor is some(cell) {
      <rect class="cursor" x={cell.column} y={cell.row} width="1" height="1"/>
    }
  </svg>
}

// A pattern that repeats in each cell.
view Tile(id: Literal, path: Str) {
  <pattern id={id} width="1" height="1" patternUnits="userSpaceOnUse"><path d={path}/></pattern>
}

view Cells(arm: Arm, measure: Measure) {
  <g class="cells">
    for patch in patches(arm, measure) key patch.cell.index() {
      color = patch.color
      <rect
        x={patch.cell.column}
        y={patch.cell.row}
        width="1"
        height="1"
        fill="rgb({color.red} {color.green} {color.blue})"
      />
    }
  </g>
  <path class="overstressed" d={fill_path(overstressed(arm))} fill="url(#crosses)"/>
}
