// How the arm fares under its load, as it's drawn.
import ./arm_picture { ArmPicture }
import ./bending { Arm }
import ./deflection_limit { is_stiff_enough }
import ./properties { Fact }
import ./stress_limit { is_strong_enough }
import ./units { Quantity, Units }
import ./verdict { Verdict, is_stubby }
import ./working_units { in_nanometers, in_pascals }

pub view Results(arm: Arm, units: Units) {
  live verdict = Verdict.of(arm)
  live deflection = arm.deflection()

  <section class="panel" id="results">
    <div class="row">
      <h2>"Under load, as drawn"</h2>
      <span class="badge end {@verdict.tone}" role="status">{@verdict.label}</span>
    </div>
    <ArmPicture arm={arm} units={units}/>
    if @verdict == :in_pieces {
      <p class="alert warning">
        "Some of the metal isn't joined to the rest by an edge. These figures treat it as one piece, so the real arm would be weaker."
      </p>
    }
    <div class="pair">
      <Gauge
        label="Deflection"
        amount={units.show(:length, @deflection.total())}
        share={@deflection.total() / in_nanometers(arm.job.deflection_limit)}
        is_over={not is_stiff_enough(arm)}
      />
      <Gauge
        label="Peak stress"
        amount={units.show(:stress, arm.peak_stress())}
        share={arm.peak_stress() / in_pascals(arm.job.stress_limit)}
        is_over={not is_strong_enough(arm.section, arm.job)}
      />
    </div>
    <dl class="facts pair">
      <Fact label="Sag">{units.show(:length, @deflection.sag)}</Fact>
      <Fact label="Weight">{units.show(:mass, arm.kilograms())}</Fact>
      <Fact label="Drift">{describe_drift(@deflection.drift, units)}</Fact>
      <Fact label="Shear">{describe_if_joined(:stress, arm.shear(), units)}</Fact>
      <Fact label="Sag from shear">{describe_if_joined(:length, arm.sag_from_shear(), units)}</Fact>
    </dl>
    if is_stubby(arm) {
      <p class="hint">
        "This arm is short for its depth, so beam theory is rough, and the sag from shear is only an estimate."
      </p>
    }
  </section>
}

view Gauge(label: Str, amount: Str, share: F64, is_over: Bool) {
  <div class="gauge" class.over={is_over}>
    <span class="muted">{label}</span>
    <strong>{amount}</strong>
    <div class="track"><div style.width="{(100.0 * min(share, 1.0)).round()}%"></div></div>
    <span class="hint">"{(100.0 * share).to_fixed(0)}% of your limit"</span>
  </div>
}

pub fn describe_drift(drift: F64, units: Units) -> Text {
  if drift == 0.0 { return "none" }
  "{units.show(:length, drift.abs())} {if drift < 0.0 { "left" } else { "right" }}"
}

fn describe_if_joined(quantity: Quantity, amount: F64?, units: Units) -> Text {
  units.show(quantity, amount else return "not joined")
}
