// The tool in hand, and the stroke that's under way. A stroke is shown as it's drawn, but only
// reaches the workshop when it's finished, so an interrupted one leaves nothing behind.
import ./bending { Arm }
import ./drawing { Ink }
import ./grid { Cell, grid_size }
import ./stroke { Spot, Stroke, Tool }
import ./workshop

const secondary_button = 2
const middle = Cell { column: grid_size / 2, row: grid_size / 2 }

pub var tool = Tool.brush
pub var ink = Ink.metal

// The cell that's being pointed at.
pub var cursor: Cell? = none

var pending: Stroke? = none

// The pointer that's drawing the stroke. Any other finger is ignored.
var holder: Int? = none

pub live is_drawing = @pending is not none
pub live shown = @pending?.applied(workshop.sketch) else workshop.sketch
pub live arm = Arm.of(@shown.metal, workshop.job)

pub fn choose_tool(choice: Tool) { @tool = choice }

// Whoever picks an ink wants to paint with it, so the move tool is put down.
pub fn choose_ink(choice: Ink) {
  @ink = choice
  if @tool == :move { @tool = :brush }
}

pub fn press(event: PointerEvent) {
  if @holder is not none or not [0, secondary_button].has(event.button) { return }
  @holder = event.id
  @cursor = spot_of(event).cell()
  @pending =
    Stroke(@tool, if event.button == secondary_button { :erase } else { @ink }, spot_of(event))
}

pub fn drag(event: PointerEvent) {
  if @is_drawing and @holder != event.id { return }
  go_to(spot_of(event))
}

pub fn release(event: PointerEvent) {
  if @holder == event.id { finish() }
}

pub fn interrupt(event: PointerEvent) {
  if @holder == event.id { cancel() }
}

// A finger leaves as soon as it lifts, and its owner still wants to read about that cell.
pub fn leave(event: PointerEvent) {
  if not event.touch and not @is_drawing { @cursor = none }
}

// The arrows move the cursor, or with Shift the shape. Space begins a stroke, and then ends it.
pub fn hear_key(event: KeyEvent) {
  if @holder is not none or event.ctrl or event.alt or event.meta { return }
  match event.key {
    "ArrowLeft" => step(-1, 0, event.shift)
    "ArrowRight" => step(1, 0, event.shift)
    "ArrowUp" => step(0, -1, event.shift)
    "ArrowDown" => step(0, 1, event.shift)
    " " => if not event.repeat { begin_or_finish() }
    else => return
  }

  event.prevent_default()
}

// A stroke that a pointer holds is left to that pointer.
pub fn lose_focus() {
  if @holder is none { cancel() }
}

fn step(right: Int, down: Int, moves_shape: Bool) {
  if moves_shape and not @is_drawing {
    workshop.redraw(workshop.sketch.moved(right, down))
  } else if (@cursor else middle).shifted(right, down) is some(next) {
    go_to(Spot.of(next))
  }
}

fn begin_or_finish() {
  if @is_drawing {
    finish()
  } else {
    start = @cursor else middle
    @cursor = start
    @pending = Stroke(@tool, @ink, Spot.of(start))
  }
}

pub fn cancel() {
  @pending = none
  @holder = none
}

fn go_to(spot: Spot) {
  @cursor = spot.cell()
  if @pending is some(pending) and pending.end != spot { @pending = pending.extended(spot) }
}

fn finish() {
  workshop.redraw(@shown)
  cancel()
}

fn spot_of(event: PointerEvent) -> Spot {
  Spot { column: line_at(event.x / event.width), row: line_at(event.y / event.height) }
}

fn line_at(fraction: F64) -> Int {
  (fraction * F64(grid_size)).floor().to_int_clamped(-grid_size, 2 * grid_size)
}
