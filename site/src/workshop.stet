// The design that's being worked on.
import ./bending { Arm }
import ./job { Job }
import ./stock { Stock }
import ./units { Units }

pub var metal = Stock.bar.section()
pub var job = Job {}
pub var units = Units.metric

pub live arm = Arm.of(@metal, @job)

pub fn start_from(shape: Stock) { @metal = shape.section() }
