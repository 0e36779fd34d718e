// The button that takes the hatched cells.
import ./grid { Cell }
import ./refusal
import ./suggestion

pub view RemoveButton(count: Int) {
  // What was hatched as the press began. The press then takes the focus, which may apply an entry
  // or drop a stroke, and so change the hatching before the click. A script's click has no press.
  var seen: List<Cell>? = none

  fn begin_press() {
    @seen = suggestion.marked
    refusal.forget()
  }

  // If the press has had an entry refused, the cut is for a figure that was being replaced.
  fn end_press() {
    if @seen is not none and refusal.source is some(name) {
      refusal.bring_into_view(name)
    } else {
      suggestion.accept(@seen else suggestion.marked)
    }
  }

  // The second half of a double click would accept a further cut that nobody had seen.
  <button
    class="primary"
    disabled={suggestion.marked.is_empty()}
    on.pointerdown={begin_press()}
    on.keydown={begin_press()}
    on.click={
      if event.click_count < 2 { end_press() }
      @seen = none
    }
  >
    "Remove {count.with_noun("cell", "cells")}"
  </button>
}
