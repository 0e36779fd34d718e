// The field that every number is typed in, and all that happens to an entry on its way from the
// keystroke to being taken or refused.
import browser
import notices
import ./units { Quantity }
import ./workshop

// The two kinds of field differ in these two ways, and in that only a target can be empty.
//
// A field shows six digits, which may be rounded. With `takes_retyping`, typing those digits over
// themselves makes them the figure. A target doesn't do that, or typing in its empty field and
// emptying it again would reset the slider.
//
// Text that isn't a number always gets a notice of Stet's. With `gives_range_for_words`, it gets
// the message about the range as well.
pub table Kind | takes_retyping: Bool | gives_range_for_words: Bool {
  setting      | true                 | false
  target       | false                | true
}

// `name` goes in the ids of the field's elements, and `range` ends "… has to be from".
pub data Field { kind: Kind, name: Text, label: Text, quantity: Quantity, range: Text }

type Outcome = taken | out_of_range | not_a_number | left_blank

// The names of the fields that are showing their range. The target's message outlasts its panel,
// so this can't be kept in the view.
var showing_range = Set<Text>()

// A field keeps what's typed in it, and applies that when the focus leaves. A new key replaces the
// field, so that it does neither.
var keys = Map<Text, Int>()

// How many entries have been refused, in any field.
pub var refusal_count = 0
var last_refused = ""

// What the caller's handler made of the change that's under way. It's none if that wasn't run.
var answer: Outcome? = none

pub fn report(was_taken: Bool) {
  @answer = if was_taken { :taken } else { :out_of_range }
}

// The caller gives a `value`, which is an F64? if the field can be empty, and an `on.change` that
// applies the entry and passes the result to `report`. Any children go before the field's message,
// and `note_id` names one of them that describes the field.
pub view NumberField(field: Field, note_id: Literal? = none, children: view(), ...input) {
  var is_typed_in = false

  // The browser reports no change if the text ends up as it was.
  fn finish_typing() {
    if @is_typed_in and field.kind.takes_retyping { Window.report_change("field-{field.name}") }
  }

  // The caller's handler isn't run for text that doesn't read as its `value`'s type, but the label
  // hears of every change, and hears of it last.
  fn hear_change(change: EventHandle) {
    settle(field, @answer else why_unread(change))
    @answer = none
    @is_typed_in = false
  }

  <label
    id="field-{field.name}"
    on.input={@is_typed_in = true}
    on.keyup.enter={finish_typing()}
    on.focusout={finish_typing()}
    on.change={hear_change(event.handle)}
  >
    {field.label}
    <span class="input">
      <input
        key={@keys.get(field.name) else 0}
        inputmode="decimal"
        aria-label={field.label}
        aria-describedby={
          if note_id is some(id) { "unit-{field.name} {id}" } else { "unit-{field.name}" }
        }
        on.focus={hide_range(field)}
        ...
      />
      <span id="unit-{field.name}">{workshop.units.symbol(field.quantity)}</span>
    </span>
  </label>
  children()
  if @showing_range.has(field.name) {
    <p id="refusal-{field.name}" class="refusal danger" role="alert">
      "{field.label} has to be from {field.range}."
    </p>
  }
}

fn why_unread(change: EventHandle) -> Outcome {
  input = browser.event_of(change)?.target?.as<HTMLInputElement>() else panic("a field changed")
  if input.value.is_blank() { :left_blank } else { :not_a_number }
}

fn settle(field: Field, outcome: Outcome) {
  match outcome {
    :taken => hide_range(field)
    :out_of_range => refuse(field, true)
    :not_a_number => refuse(field, field.kind.gives_range_for_words)
    :left_blank => {}  // There's nothing to refuse, and the figure comes back as the focus leaves.
  }
}

fn refuse(field: Field, gives_range: Bool) {
  @refusal_count += 1
  @last_refused = field.name
  if gives_range { _ = @showing_range.add(field.name) }
}

fn hide_range(field: Field) { _ = @showing_range.swap_remove(field.name) }

// The field may be a long way off. A notice of Stet's is always in sight, so that needs no help.
pub fn scroll_to_last_refusal() { Window.scroll_into_view("refusal-{@last_refused}") }

// Drops what has been typed in the field but not yet entered.
pub fn drop_typing(field: Field) { @keys.get_or_insert(field.name, 0) += 1 }

// Takes away all that was said about the field's refused entries.
pub fn dismiss_messages(field: Field) {
  hide_range(field)
  for notice in notices.all.filter(it => it.text.starts_with(field.label)) {
    notice.choose(:dismiss)
  }
}
