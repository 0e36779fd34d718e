// The two ways to choose how much to remove: a target weight, and the slider that overrides it.
import ./entry { to_entry }
import ./number_field { Field, NumberField, dismiss_messages, drop_typing }
import ./suggestion
import ./target { kilograms_under }
import ./units { Units }
import ./workshop

const target_weight = Field {
  kind: :target,
  name: "target",
  label: "Target weight",
  quantity: :mass,
  range: "0.001 to 10,000 kg (0.0023 to 22,046 lb)",
}

pub view TargetField() {
  <div class="target">
    <NumberField
      field={target_weight}
      note_id="standing"
      value={workshop.target.map(target => to_entry(target, :mass, workshop.units))}
      on.change={number_field.report(suggestion.enter_target(value))}
    >
      <Standing/>
    </NumberField>
  </div>
}

// The line that says how the arm compares with the target.
view Standing() {
  <p id="standing" role="status" class.muted={workshop.target is none}>
    if workshop.target is some(target) {
      remaining = suggestion.cut?.remaining else workshop.sketch.metal
      spare = kilograms_under(target, remaining, workshop.job)
      {standing(spare, suggestion.cut is not none, workshop.units)}
    } else {
      "Enter a weight to hatch just enough to meet it."
    }
  </p>
}

fn standing(spare: F64, is_after_cut: Bool, units: Units) -> Text {
  side = if spare > 0.0 { "under" } else { "over" }
  gap = if spare == 0.0 { "exactly at" } else { "{units.show_gap(spare.abs())} {side}" }
  match (is_after_cut, spare >= 0.0) {
    (true, true) => "After the cut, the arm is {gap} the target."
    (true, false) => "Even the largest cut leaves the arm {gap} the target."
    (false, true) => "The arm is light enough. It's {gap} the target."
    (false, false) => "The arm is {gap} the target."
  }
}

pub view CutSlider(on.preview) {
  // Nothing that was put in the target's field outlasts a move of the slider.
  fn take_over(steps: Int) {
    drop_typing(target_weight)
    dismiss_messages(target_weight)
    suggestion.set_steps(steps)
    on.preview()
  }

  <div class="depth hint">
    "A little"
    // A mouse takes the focus before it moves the thumb, and a typed target that's already met
    // would then take the slider away.
    <input
      type="range"
      aria-label="How much to remove"
      min="1"
      max={suggestion.cuts.size}
      value={suggestion.steps}
      on.mousedown={drop_typing(target_weight)}
      on.input={take_over(value)}
    />
    "All it can spare"
  </div>
}
