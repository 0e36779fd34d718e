// The field for a target weight, and the line that says how the arm compares with it.
import ./refusal { Refusal }
import ./suggestion
import ./target { margin }
import ./units { Units }
import ./workshop

pub view TargetField() {
  var was_taken = false
  var was_refused = false
  live entry = workshop.target.map(target => workshop.units.weight_to_entry(target))

  // The field's own handler isn't run for text that isn't a number, but the label hears of it.
  <div class="target">
    <label
      on.change={
        refusal.hear_change("target", event.handle, @was_taken)
        @was_refused = not @was_taken
        @was_taken = false
      }
    >
      "Target weight"
      <span class="input">
        <input
          inputmode="decimal"
          aria-label="Target weight"
          aria-describedby="unit-target standing"
          value={@entry}
          on.focus={@was_refused = false}
          on.change={@was_taken = suggestion.enter_target(value)}
        />
        <span id="unit-target">{workshop.units.symbol(:mass)}</span>
      </span>
    </label>
    <p id="standing" role="status" class.muted={workshop.target is none}>
      if workshop.target is some(target) {
        left = suggestion.cut?.remaining else workshop.sketch.metal
        {standing(margin(target, left, workshop.job), suggestion.cut is not none, workshop.units)}
      } else {
        "Enter a weight to hatch just enough to meet it."
      }
    </p>
    if @was_refused {
      <Refusal name="target">
        "Target weight has to be from 0.001 to 10,000 kg (0.0023 to 22,046 lb)."
      </Refusal>
    }
  </div>
}

fn standing(spare: i128, is_after_cut: Bool, units: Units) -> Text {
  side = if spare > 0 { "under" } else { "over" }
  gap = if spare == 0 { "exactly at" } else { "{units.show_gap(spare.abs())} {side}" }
  match (is_after_cut, spare >= 0) {
    (true, true) => "After the cut, the arm is {gap} the target."
    (true, false) => "Even the largest cut leaves the arm {gap} the target."
    (false, true) => "The arm is light enough. It's {gap} the target."
    (false, false) => "The arm is {gap} the target."
  }
}
