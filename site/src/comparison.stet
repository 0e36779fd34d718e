// The original arm beside the lightened one.
import fields
import extra/data_table
import ./bending { Arm }
import ./numerals { percent_change }
import ./units { Quantity, Units }
import ./working_units { in_nanometers }

pub data Line { name: Text, before: Text, after: Text, change: Text }
pub Line is fields.Fields

table Aspect | label: Str     | quantity: Quantity {
  weight     | "Weight"       | :mass
  deflection | "Deflection"   | :length
  stress     | "Peak stress"  | :stress
  weak_axis  | "I, weak axis" | :second_moment
}

fn Aspect.amount_in(self, arm: Arm) -> F64 {
  match self {
    :weight => arm.kilograms()
    :deflection => arm.deflection().total()
    :stress => arm.peak_stress()
    :weak_axis => arm.pattern.inertia.axes().weak * in_nanometers(arm.job.cell_side).powi(4)
  }
}

fn lines(original: Arm, lightened: Arm, units: Units) -> List<Line> {
  Aspect.all.map(aspect => {
    (before, after) = (aspect.amount_in(original), aspect.amount_in(lightened))
    Line {
      name: aspect.label,
      before: units.show(aspect.quantity, before),
      after: units.show(aspect.quantity, after),
      change: percent_change(before, after),
    }
  })
}

pub view Comparison(original: Arm, lightened: Arm, heading: Str, units: Units) {
  live columns = [
    data_table.column("name", "Figure", sortable: false),
    data_table.column("before", "Original", sortable: false, numeric: true),
    data_table.column("after", heading, sortable: false, numeric: true),
    data_table.column("change", "Change", sortable: false, numeric: true),
  ]
  live table = data_table.table(lines(original, lightened, units), line => line.name, @columns)

  <data_table.Table
    table={@table}
    label="Comparison with the original"
    cards={false}
    class="comparison"
  />
}
