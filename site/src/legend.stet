// What the board's colors mean.
import ./bending { Arm }
import ./heat { Measure }
import ./units { Units, figure }

const swatches = 40

pub view Legend(arm: Arm, measure: Measure, units: Units) {
  live peak = units.show(:stress, arm.peak_stress())

  <div class="legend hint">
    <span>
      if measure == :stress { "Compression {@peak}" } else { "Idle" }
    </span>
    <svg viewBox="0 0 {swatches} 1" preserveAspectRatio="none" aria-hidden="true">
      for step in 0..swatches {
        color = measure.color(F64(step) / F64(swatches - 1))
        <rect x={step} width="2" height="1" fill="rgb({color.red} {color.green} {color.blue})"/>
      }
    </svg>
    <span>
      if measure == :stress {
        "Tension {@peak}"
      } else {
        "{figure(arm.peak_work())} × the average cell's work"
      }
    </span>
  </div>
}
