// The design that's being worked on. It's kept in the browser, and is the same in every tab.
import storage
import extra/undo
import ./drawing { Drawing }
import ./entry { from_entry }
import ./job { Job }
import ./material { Material }
import ./planner { Approach }
import ./saved { SavedDrawing }
import ./setting { Setting }
import ./stock { Stock }
import ./target { Target }
import ./units { Units }

var history = undo.History<Drawing>.new(max_steps: 200)

// The history is dropped when another tab draws, or Undo would erase that tab's work.
live saved_drawing = storage.slot(
  "drawing",
  SavedDrawing { metal: Stock.bar.section().cells },
  on.outside_change: @history.clear(),
)

live saved_job = storage.slot("job", Job {})
live saved_approach = storage.slot("approach", Approach {})
live saved_target = storage.slot<Target?>("target", none)
live saved_units = storage.slot("units", Units.metric)

pub live sketch = @saved_drawing.value.restored()
pub live job = @saved_job.value
pub live approach = @saved_approach.value
pub live target = @saved_target.value
pub live units = @saved_units.value

pub live can_undo = @history.can_undo()
pub live can_redo = @history.can_redo()

pub fn redraw(next: Drawing) {
  if next == @sketch { return }
  @history.record(@sketch)
  @saved_drawing.set(SavedDrawing.of(next))
}

pub fn step_back() {
  var current = copy @sketch
  if @history.undo(edit current) { @saved_drawing.set(SavedDrawing.of(current)) }
}

pub fn step_forward() {
  var current = copy @sketch
  if @history.redo(edit current) { @saved_drawing.set(SavedDrawing.of(current)) }
}

pub fn start_from(shape: Stock) { redraw(Drawing.of(shape.section())) }

pub fn forget_original() { redraw(@sketch.without_original()) }

pub fn set_approach(choice: Approach) { @saved_approach.set(choice) }

pub fn set_target(choice: Target?) { @saved_target.set(choice) }

pub fn set_units(choice: Units) { @saved_units.set(choice) }

pub fn set_material(material: Material) { @saved_job.set(Job { ..@job, material }) }

// Returns false, and changes nothing, if the entry is out of range.
pub fn set_amount(setting: Setting, entry: F64) -> Bool {
  amount = from_entry(entry, setting.quantity, @units) else return false
  @saved_job.set(setting.changed(@job, amount) else return false)
  true
}
