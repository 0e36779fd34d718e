// Pressing a button takes the focus from a field, which may have its entry refused before the click
// comes. The fields say so here, and the button asks.
import browser

// The field that has refused an entry since `forget`, if any has.
pub var source: Text? = none

pub fn forget() { @source = none }

// A field's own handler isn't run for text that isn't a number, so its label passes on each change,
// and says whether the handler took it. A field that's been emptied has nothing to refuse.
pub fn hear_change(name: Str, change: EventHandle, was_taken: Bool) {
  input = browser.event_of(change)?.target?.as<HTMLInputElement>() else panic("a field changed")
  if not was_taken and not input.value.is_blank() { @source = name }
}

// The field may be a long way from the button. Text that isn't a number gets a notice of Stet's,
// which is always in sight.
pub fn bring_into_view(name: Str) { Window.scroll_into_view("refusal-{name}") }

pub view Refusal(name: Str, children: view()) {
  <p id="refusal-{name}" class="refusal danger" role="alert">children()</p>
}
