// The figures that depend only on the shape and its scale.
import ./bending { Arm }
import ./inertia { Balance }
import ./section { cell_area }
import ./units { Units }
import ./working_units { in_nanometers, in_square_nanometers }

pub view Properties(arm: Arm, units: Units) {
  bounds = arm.section.bounds() else return
  balance = Balance.of(arm.section) else return
  (side, axes) = (in_nanometers(arm.job.cell_side), arm.pattern.inertia.axes())
  one_cell = units.show_in_full(:area, in_square_nanometers(cell_area(arm.job.cell_side)))
  area = units.show_in_full(:area, in_square_nanometers(arm.section.area(arm.job.cell_side)))

  <section class="panel" id="properties">
    <h2>"The section"</h2>
    <dl class="facts">
      <Fact label="Size">
        "{units.show(:length, F64(bounds.width()) * side)} × {units.show(:length, F64(bounds.height()) * side)}"
      </Fact>
      <Fact label="Cells">"{arm.section.count().with_commas()} of {one_cell}"</Fact>
      <Fact label="Area">{area}</Fact>
      <Fact label="Balance, from left">{units.show(:length, balance.from_left * side)}</Fact>
      <Fact label="Balance, from base">{units.show(:length, balance.from_base * side)}</Fact>
      <Fact label="I, strong axis">{units.show(:second_moment, axes.strong * side.powi(4))}</Fact>
      <Fact label="I, weak axis">{units.show(:second_moment, axes.weak * side.powi(4))}</Fact>
      <Fact label="Strong axis">{describe_tilt(axes.tilt)}</Fact>
    </dl>
  </section>
}

pub view Fact(label: Str, children: view()) {
  <div><dt>{label}</dt><dd>children()</dd></div>
}

fn describe_tilt(tilt: F64?) -> Text {
  degrees = tilt else return "all are equal"
  if degrees == 0.0 { return "level" }
  if degrees == 90.0 { return "upright" }
  "{if degrees > 0.0 { "rises" } else { "falls" }} {degrees.abs().to_fixed(1)}°"
}
