// The design that's being worked on.
import ./bending { Arm }
import ./job { Job, Material }
import ./setting { Setting }
import ./stock { Stock }
import ./units { Units }

pub var metal = Stock.bar.section()
pub var job = Job {}
pub var units = Units.metric

pub live arm = Arm.of(@metal, @job)

pub fn start_from(shape: Stock) { @metal = shape.section() }

pub fn set_units(choice: Units) { @units = choice }

pub fn set_material(material: Material) { @job.material = material }

// Returns false, and changes nothing, if the entry is out of range.
pub fn enter(setting: Setting, entry: F64) -> Bool {
  amount = @units.from_entry(setting.quantity, entry) else return false
  @job = setting.changed(@job, amount) else return false
  true
}
