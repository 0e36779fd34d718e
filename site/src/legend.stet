// What the board's colors mean.
import ./bending { Arm }
import ./grid { Cell }
import ./heat { Measure, strip }
import ./numerals { figure }
import ./stress_limit { overstressed }
import ./units { Units }

const swatches = 40

pub view Legend(arm: Arm, measure: Measure, units: Units) {
  (compression, tension) = arm.stress_range()

  <div class="legend hint">
    <span>
      if measure == :stress { "Compression {units.show(:stress, -compression)}" } else { "Idle" }
    </span>
    <svg viewBox="0 0 {swatches} 1" preserveAspectRatio="none" aria-hidden="true">
      for step, color in strip(arm, measure, swatches) key step {
        <rect x={step} width="2" height="1" fill="rgb({color.red} {color.green} {color.blue})"/>
      }
    </svg>
    <span>
      if measure == :stress {
        "Tension {units.show(:stress, tension)}"
      } else {
        "{figure(arm.peak_work())} × the average cell's work"
      }
    </span>
  </div>
}

// The figures for the cell that's being pointed at.
pub view Reading(arm: Arm?, cursor: Cell?, units: Units) {
  <p class="reading" aria-live="polite">
    if arm is some(loaded) and cursor is some(cell) and loaded.section.has(cell) {
      stress = loaded.stress(cell)
      kind = if stress < 0.0 { "compression" } else { "tension" }
      "This cell: up to "
      <strong>{units.show(:stress, stress.abs())}</strong>
      " of {kind} at the wall, and "
      <strong>"{figure(loaded.pattern.work(cell))} ×"</strong> " the average work."
    } else if arm is some(loaded) and not overstressed(loaded).is_empty() {
      "The cells marked × are over your stress limit."
    } else {
      "Drag on the grid to paint. Point at a cell to read its stress."
    }
  </p>
}
