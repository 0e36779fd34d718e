// The whole arm, sticking out of its wall toward the reader and bending under its load.
import ./bending { Arm }
import ./inertia { Point, balance_point }
import ./outline { Edge, exposed_edges, fill_path }
import ./units { Units }
import ./working_units { in_micronewtons, in_nanometers }

// These are in the picture's own units. `span` leads from the wall to the end of a straight arm.
const section_size = 60.0
const root = Point { x: 56.0, y: 48.0 }
const span = Point { x: 208.0, y: 26.0 }

// Real deflections are too small to see, so the limit is always drawn at this size.
const limit_radius = 18.0
const farthest_shift = 42.0

pub view ArmPicture(arm: Arm, units: Units) {
  bounds = arm.section.bounds() else return
  scale = section_size / F64(max(bounds.width(), bounds.height()))
  origin = Point {
    x: root.x - scale * F64(bounds.left + bounds.right + 1) / 2.0,
    y: root.y - scale * F64(bounds.top + bounds.bottom + 1) / 2.0,
  }

  (shift, center) = (end_shift(arm), balance_point(arm.section))

  <svg
    class="blueprint"
    viewBox="0 0 360 150"
    role="img"
    aria-label="The arm, with its bend exaggerated"
  >
    <rect class="wall" x={root.x - 44.0} y={root.y - 40.0} width="88" height="80" rx="3"/>
    <g transform="translate({origin.x} {origin.y})">
      for i, edge in visible_edges(arm) key i {
        <path class={if edge.is_level() { "top" } else { "flank" }} d={strip(edge, scale, shift)}/>
      }
      <path
        class="face"
        transform="translate({span.x + shift.x} {span.y + shift.y}) scale({scale})"
        d={fill_path(arm.section.cells)}
      />
      <g transform="translate({span.x + center.x * scale} {span.y + center.y * scale})">
        <circle class="limit" r={limit_radius}/>
        <path class="travel" d="M0 0L{shift.x} {shift.y}"/>
        <circle class="moved" cx={shift.x} cy={shift.y} r="3"/>
      </g>
    </g>
    <path class="load" d="M338 30v42m-5-8l5 8l5-8"/>
    <text x="350" y="21" text-anchor="end">
      {units.show(:force, in_micronewtons(arm.job.load))}
    </text>
    <text x="12" y="127">"The bend is not to scale."</text>
    <text x="12" y="141">"The ring is your deflection limit."</text>
  </svg>
}

fn end_shift(arm: Arm) -> Point {
  deflection = arm.deflection()
  scale =
    min(limit_radius / in_nanometers(arm.job.deflection_limit), farthest_shift / deflection.total())
  Point { x: (deflection.drift * scale).round_to(1), y: (deflection.sag * scale).round_to(1) }
}

// The arm is seen from above and from the left. The farthest edges come first, to be painted over.
fn visible_edges(arm: Arm) -> List<Edge> {
  facing = exposed_edges(arm.section.cells).filter(edge => edge.side is :north | :west)
  facing.sorted_by(edge => (-edge.x, not edge.is_level(), -edge.y))
}

// The surface that an edge sweeps out along the arm. An end load bends a cantilever into a cubic,
// which a Bézier curve follows exactly.
fn strip(edge: Edge, scale: F64, shift: Point) -> Text {
  (x, y) = (F64(edge.x) * scale, F64(edge.y) * scale)
  out = controls(x, y, shift)
  back = if edge.is_level() { controls(x + scale, y, shift) } else { controls(x, y + scale, shift) }
  "M{out[0]}C{out[1]} {out[2]} {out[3]}L{back[3]}C{back[2]} {back[1]} {back[0]}z"
}

fn controls(x: F64, y: F64, shift: Point) -> List<Text> {
  [(0.0, 0.0), (1.0 / 3.0, 0.0), (2.0 / 3.0, 0.5), (1.0, 1.0)].map(((along, bent)) => {
    across = x + span.x * along + shift.x * bent
    down = y + span.y * along + shift.y * bent
    "{across.to_fixed(1)},{down.to_fixed(1)}"
  })
}
