// The button that takes the hatched cells.
import ./grid { Cell }
import ./number_field
import ./suggestion

// How things stood as a press began. The press then takes the focus, which may apply an entry, have
// one refused or drop a stroke, all before the click comes.
data Press { hatched: List<Cell>, refusal_count: Int }

fn Press.now() -> Press {
  Press { hatched: suggestion.hatched, refusal_count: number_field.refusal_count }
}

fn finish(press: Press) {
  // If the press has had an entry refused, the cut is for a figure that was being replaced.
  if number_field.refusal_count > press.refusal_count {
    number_field.scroll_to_last_refusal()
  } else {
    suggestion.accept(press.hatched)
  }
}

pub view RemoveButton(count: Int) {
  // A script's click has no press.
  var press: Press? = none

  // The second half of a double click would accept a further cut that nobody had seen.
  <button
    class="primary"
    disabled={suggestion.hatched.is_empty()}
    on.pointerdown={@press = Press.now()}
    on.keydown={@press = Press.now()}
    on.click={
      if event.click_count < 2 { finish(@press else Press.now()) }
      @press = none
    }
  >
    "Remove {count.with_noun("cell", "cells")}"
  </button>
}
