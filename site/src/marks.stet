// The balance point and the axes, drawn over a section.
import ./bending { Arm }
import ./grid { grid_size }
import ./inertia { Point, balance_point }

pub view Marks(arm: Arm) {
  live center = balance_point(arm.section)

  if arm.pattern.inertia.axes().tilt is some(tilt) {
    <Axis center={@center} degrees={tilt} label="strong axis" class="strong"/>
    <Axis center={@center} degrees={tilt + 90.0} label="weak axis" class="weak"/>
  }

  // In an even shape, the line of no stress is one of the axes.
  if arm.pattern.inertia.product != 0 {
    <Axis
      center={@center}
      degrees={arm.pattern.neutral_tilt() + 180.0}
      label="no stress"
      class="neutral"
    />
  }
  <g class="balance" transform="translate({@center.x} {@center.y})">
    <circle r="0.55"/>
    <path d="M0 0h.55A.55 .55 0 0 1 0 .55zM0 0h-.55A.55 .55 0 0 1 0 -.55z"/>
  </g>
}

view Axis(center: Point, degrees: F64, label: Str, ...g) {
  live is_upside_down = degrees > 90.0
  live distance = reach(center, degrees) - 0.6

  <g transform="translate({center.x} {center.y}) rotate({(0.0 - degrees).round_to(2)})" ...>
    <path class="halo" d="M-46 0H46"/>
    <path class="line" d="M-46 0H46"/>
    <text
      transform="translate({@distance} 0) rotate({if @is_upside_down { 180 } else { 0 }})"
      y="-0.3"
      text-anchor={if @is_upside_down { "start" } else { "end" }}
    >
      {label}
    </text>
  </g>
}

// How far it is from `center` to the edge of the grid, in a direction.
fn reach(center: Point, degrees: F64) -> F64 {
  (right, up) = (degrees.to_radians().cos(), degrees.to_radians().sin())
  room_across = if right > 0.0 { F64(grid_size) - center.x } else { center.x }
  room_along = if up > 0.0 { center.y } else { F64(grid_size) - center.y }
  1.0 / max(right.abs() / room_across, up.abs() / room_along)
}
