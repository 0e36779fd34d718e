// The design that's being worked on.
import extra/undo
import ./drawing { Drawing }
import ./job { Job, Material }
import ./planner { Approach }
import ./setting { Setting }
import ./stock { Stock }
import ./units { Units }

pub var sketch = Drawing { metal: Stock.bar.section() }
pub var job = Job {}
pub var approach = Approach {}
pub var units = Units.metric

var history = undo.History<Drawing>.new(max_steps: 200)

pub live can_undo = @history.can_undo()
pub live can_redo = @history.can_redo()

pub fn redraw(next: Drawing) { @history.change(edit @sketch, it => it = copy next) }

pub fn step_back() { @history.undo(edit @sketch) }

pub fn step_forward() { @history.redo(edit @sketch) }

pub fn start_from(shape: Stock) { redraw(Drawing { metal: shape.section() }) }

pub fn forget_original() { redraw(Drawing { ..@sketch, uncut: none }) }

pub fn set_approach(choice: Approach) { @approach = choice }

pub fn set_units(choice: Units) { @units = choice }

pub fn set_material(material: Material) { @job.material = material }

// Returns false, and changes nothing, if the entry is out of range.
pub fn enter(setting: Setting, entry: F64) -> Bool {
  amount = @units.from_entry(setting.quantity, entry) else return false
  @job = setting.changed(@job, amount) else return false
  true
}
