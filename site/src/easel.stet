// The tool in hand, and the stroke that's under way. A stroke is shown as it's drawn, but only
// reaches the workshop when it's finished, so an interrupted one leaves nothing behind.
import ./bending { Arm }
import ./drawing { Ink }
import ./grid { Cell, grid_size }
import ./stroke { Spot, Stroke, Tool }
import ./workshop

const secondary_button = 2

pub var tool = Tool.brush
pub var ink = Ink.metal

// The cell that's being pointed at.
pub var cursor: Cell? = none

var pending: Stroke? = none

// The pointer that's drawing the stroke. Any other finger is ignored.
var holder: Int? = none

pub live is_drawing = @pending is not none
pub live shown = @pending?.applied(workshop.sketch) else workshop.sketch
pub live arm = Arm.of(@shown.metal, workshop.job)

pub fn choose_tool(choice: Tool) { @tool = choice }

// Whoever picks an ink wants to paint with it, so the move tool is put down.
pub fn choose_ink(choice: Ink) {
  @ink = choice
  if @tool == :move { @tool = :brush }
}

pub fn press(event: PointerEvent) {
  if @holder is not none or not [0, secondary_button].has(event.button) { return }
  @holder = event.id
  @cursor = spot_of(event).cell()
  @pending =
    Stroke(@tool, if event.button == secondary_button { :erase } else { @ink }, spot_of(event))
}

pub fn drag(event: PointerEvent) {
  if @is_drawing and @holder != event.id { return }
  go_to(spot_of(event))
}

pub fn release(event: PointerEvent) {
  if @holder == event.id { finish() }
}

// A finger leaves as soon as it lifts, and its owner still wants to read about that cell.
pub fn leave(event: PointerEvent) {
  if not event.touch and not @is_drawing { @cursor = none }
}

pub fn cancel() {
  @pending = none
  @holder = none
}

fn go_to(spot: Spot) {
  @cursor = spot.cell()
  if @pending is some(pending) and pending.end != spot { @pending = pending.extended(spot) }
}

fn finish() {
  workshop.redraw(@shown)
  cancel()
}

fn spot_of(event: PointerEvent) -> Spot {
  Spot { column: line_at(event.x / event.width), row: line_at(event.y / event.height) }
}

fn line_at(fraction: F64) -> Int {
  (fraction * F64(grid_size)).floor().to_int_clamped(-grid_size, 2 * grid_size)
}
