// A polar plot of stiffness. The farther out the curve is in a direction, the harder it is to push
// the arm's end that way.
import ./bending { Arm }
import ./inertia { Axes }
import ./properties { Fact }
import ./units { Units }

const radius = 100.0
const straight_down = 270

pub view Rose(arm: Arm, lightened: Arm?, units: Units) {
  // The push's angle from straight down, in degrees toward the right.
  var swing = 0
  live degrees = F64(straight_down + @swing)
  live axes = arm.pattern.inertia.axes()
  live tip = plotted(@axes, @degrees, @axes.strong)

  <section class="panel" id="rose">
    <h2>"Stiffness in every direction"</h2>
    <svg
      class="blueprint"
      viewBox="-150 -110 300 220"
      role="img"
      aria-label="Stiffness by direction of push"
    >
      <circle class="ring" r={radius}/>
      <circle class="ring" r={radius / 2.0}/>
      <path class="ring" d="M-{radius} 0H{radius}M0 -{radius}V{radius}"/>
      <polygon class="drawn" points={curve(@axes, @axes.strong)}/>
      if lightened is some(after) {
        <polygon class="after" points={curve(after.pattern.inertia.axes(), @axes.strong)}/>
        <text class="after-label" x="-143" y="101">"after the cut"</text>
      }
      <text x="-143" y="-92">"as drawn"</text>
      <path class="needle" d="M0 0V{radius}" transform="rotate({-@swing})"/>
      <circle class="tip" cx={@tip.0} cy={@tip.1} r="4.5"/>
    </svg>
    <input
      type="range"
      aria-label="Direction of push"
      aria-valuetext={describe_swing(@swing)}
      min="-90"
      max="90"
      value={edit @swing}
    />
    <dl class="facts">
      <Fact label="Pushed {describe_swing(@swing)}">
        {units.show(:spring_rate, arm.job.spring_rate(@axes.stiffness_toward(@degrees)))}
      </Fact>
    </dl>
    <p class="hint">"This is for bending alone, without shear."</p>
  </section>
}

// `full_scale` is the stiffness that reaches the outer ring.
fn plotted(axes: Axes, degrees: F64, full_scale: F64) -> (F64, F64) {
  reach = radius * axes.stiffness_toward(degrees) / full_scale
  (x, y) = (reach * degrees.to_radians().cos(), -reach * degrees.to_radians().sin())
  (x.round_to(1), y.round_to(1))
}

// The points start from the strong axis, so that a slender section's sharp peak isn't missed.
fn curve(axes: Axes, full_scale: F64) -> Text {
  points = List.filled_by(360, step => plotted(axes, F64(step) + (axes.tilt else 0.0), full_scale))
  points.map(((x, y)) => "{x},{y}").join(" ")
}

fn describe_swing(swing: Int) -> Text {
  if swing == 0 { return "straight down" }
  side = if swing < 0 { "left" } else { "right" }
  if swing.abs() == 90 { "straight {side}" } else { "{swing.abs()}° {side} of down" }
}
