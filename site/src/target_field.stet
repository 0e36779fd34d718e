// The field for a target weight, and the line that says how the arm compares with it.
import notices
import ./refusal { Refusal }
import ./suggestion
import ./target { kilograms_under }
import ./units { Units }
import ./workshop

const label = "Target weight"

var was_refused = false

// A field keeps what's typed in it, and applies that when the focus leaves. A new key replaces the
// field, so that it does neither.
var field_key = 0

pub fn drop_typing() { @field_key += 1 }

// Nothing that was put in the field outlasts a move of the slider.
pub fn give_way() {
  drop_typing()
  @was_refused = false
  for notice in notices.all.filter(it => it.text.starts_with(label)) { notice.choose(:dismiss) }
}

pub view TargetField() {
  var was_taken = false
  live entry = workshop.target.map(target => workshop.units.to_entry(:mass, target))

  // The field's own handler isn't run for text that isn't a number, but the label hears of it.
  <div class="target">
    <label
      on.change={
        refusal.hear_change("target", event.handle, @was_taken)
        @was_refused = not @was_taken
        @was_taken = false
      }
    >
      {label}
      <span class="input">
        <input
          key={@field_key}
          inputmode="decimal"
          aria-label={label}
          aria-describedby="unit-target standing"
          value={@entry}
          on.focus={@was_refused = false}
          on.change={@was_taken = suggestion.enter_target(value)}
        />
        <span id="unit-target">{workshop.units.symbol(:mass)}</span>
      </span>
    </label>
    <p id="standing" role="status" class.muted={workshop.target is none}>
      if workshop.target is some(target) {
        left = suggestion.cut?.remaining else workshop.sketch.metal
        {
          standing(
            kilograms_under(target, left, workshop.job),
            suggestion.cut is not none,
            workshop.units,
          )
        }
      } else {
        "Enter a weight to hatch just enough to meet it."
      }
    </p>
    if @was_refused {
      <Refusal name="target">
        "Target weight has to be from 0.001 to 10,000 kg (0.0023 to 22,046 lb)."
      </Refusal>
    }
  </div>
}

fn standing(spare: F64, is_after_cut: Bool, units: Units) -> Text {
  side = if spare > 0.0 { "under" } else { "over" }
  gap = if spare == 0.0 { "exactly at" } else { "{units.show_gap(spare.abs())} {side}" }
  match (is_after_cut, spare >= 0.0) {
    (true, true) => "After the cut, the arm is {gap} the target."
    (true, false) => "Even the largest cut leaves the arm {gap} the target."
    (false, true) => "The arm is light enough. It's {gap} the target."
    (false, false) => "The arm is {gap} the target."
  }
}
