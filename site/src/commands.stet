// All that the toolbar and the keyboard shortcuts can do.
import widgets/shortcuts
import ./drawing { Drawing }
import ./easel
import ./section { Section }
import ./workshop

pub table Command | label: Str | keys: Str     | tip: Str {
  brush           | "Brush"    | "b"           | "Paint freehand"
  box             | "Box"      | "r"           | "Drag out a box"
  oval            | "Oval"     | "o"           | "Drag out an oval"
  move            | "Move"     | "v"           | "Drag the whole shape"
  metal           | "Metal"    | "m"           | "Add metal, or release cells that were kept"
  erase           | "Erase"    | "e"           | "Take metal away. The right button does too"
  keep            | "Keep"     | "k"           | "Mark metal that must never be cut"
  turn            | "Turn"     | "t"           | "Turn a quarter clockwise"
  mirror          | "Mirror"   | "f"           | "Mirror left to right"
  clear           | "Clear"    | ""            | "Clear the grid"
  undo            | "Undo"     | "mod+z"       | "Undo"
  redo            | "Redo"     | "mod+shift+z" | "Redo"
}

var listener = shortcuts.Listener()

pub fn hear_key(event: KeyEvent) {
  if event.key == "Escape" { easel.cancel() }
  keyed = Command.all.map(command => shortcuts.Command {
    id: command,
    label: command.label,
    keys: command.keys,
  })

  if @listener.press(event, keyed) is some(command) { run(command) }
}

pub fn run(command: Command) {
  // In the middle of a stroke, that stroke is the thing to undo.
  was_drawing = easel.is_drawing
  easel.cancel()
  match command {
    :brush => easel.choose_tool(:brush)
    :box => easel.choose_tool(:box)
    :oval => easel.choose_tool(:oval)
    :move => easel.choose_tool(:move)
    :metal => easel.choose_ink(:metal)
    :erase => easel.choose_ink(:erase)
    :keep => easel.choose_ink(:keep)
    :turn => workshop.redraw(workshop.sketch.flipped(:quarter_turn))
    :mirror => workshop.redraw(workshop.sketch.flipped(:mirror))
    :clear => start_afresh()
    :undo => if not was_drawing { workshop.step_back() }
    :redo => workshop.step_forward()
  }
}

// Only metal makes a mark on an empty grid.
fn start_afresh() {
  workshop.redraw(Drawing.of(Section.of([])))
  easel.choose_ink(:metal)
}
