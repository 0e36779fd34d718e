import ./job { Material, pascals }
import ./refusal { Refusal }
import ./setting { Setting }
import ./units { Units }
import ./workshop

pub view JobForm() {
  <section class="panel" id="job">
    <div class="row">
      <h2>"The arm"</h2>
      <div class="segmented end" role="group" aria-label="Units">
        for choice in Units.all {
          <button
            class="small"
            aria-pressed={choice == workshop.units}
            on.click={workshop.set_units(choice)}
          >
            {choice.label}
          </button>
        }
      </div>
    </div>
    <label>
      "Material"
      <select value={workshop.job.material} on.change={workshop.set_material(value)}>
        for material in Material.all { <option value={material.name}>{material.label}</option> }
      </select>
    </label>
    <div class="fields">
      <Field setting={:length}/>
      <Field setting={:load}/>
      <Field setting={:stress_limit}/>
      <Field setting={:deflection_limit}/>
      <Field setting={:cell_side}/>
      <YieldNote/>
    </div>
  </section>
}

view Field(setting: Setting) {
  var is_typed_in = false
  var was_taken = false
  var was_refused = false
  live entry = workshop.units.to_entry(setting.quantity, setting.amount_in(workshop.job))

  // The browser reports no change if the text ends up as it was. But that text may have been
  // rounded, and what's typed is exact.
  fn finish_typing() {
    if @is_typed_in { Window.report_change("field-{setting.name}") }
  }

  <label
    id="field-{setting.name}"
    on.input={@is_typed_in = true}
    on.keyup.enter={finish_typing()}
    on.focusout={finish_typing()}
    on.change={
      @is_typed_in = false
      refusal.hear_change(setting.name, event.handle, @was_taken)
      @was_taken = false
    }
  >
    {setting.label}
    <span class="input">
      <input
        inputmode="decimal"
        aria-label={setting.label}
        aria-describedby="unit-{setting.name}"
        value={@entry}
        on.focus={@was_refused = false}
        on.change={
          @was_taken = workshop.set_amount(setting, value)
          @was_refused = not @was_taken
        }
      />
      <span id="unit-{setting.name}">{workshop.units.symbol(setting.quantity)}</span>
    </span>
  </label>
  if @was_refused {
    <Refusal name={setting.name}>"{setting.label} has to be from {setting.range}."</Refusal>
  }
}

view YieldNote() {
  live yield_stress = workshop.job.material.yield_stress()
  live shown = workshop.units.show(:stress, pascals(@yield_stress))

  if workshop.job.stress_limit > @yield_stress {
    <p class="yield danger">"It bends for good at {@shown}, under your limit."</p>
  } else {
    <p class="yield muted">"This metal yields at about {@shown}."</p>
  }
}
