import ./entry { to_entry }
import ./material { Material }
import ./number_field { Field, NumberField }
import ./setting { Setting }
import ./units { Units }
import ./working_units { in_pascals }
import ./workshop

pub view JobForm() {
  <section class="panel" id="job">
    <div class="row">
      <h2>"The arm"</h2>
      <div class="segmented end" role="group" aria-label="Units">
        for choice in Units.all {
          <button
            class="small"
            aria-pressed={choice == workshop.units}
            on.click={workshop.set_units(choice)}
          >
            {choice.label}
          </button>
        }
      </div>
    </div>
    <label>
      "Material"
      <select value={workshop.job.material} on.change={workshop.set_material(value)}>
        for material in Material.all { <option value={material.name}>{material.label}</option> }
      </select>
    </label>
    <div class="fields">
      <SettingField setting={:length}/>
      <SettingField setting={:load}/>
      <SettingField setting={:stress_limit}/>
      <SettingField setting={:deflection_limit}/>
      <SettingField setting={:cell_side}/>
      <YieldNote/>
    </div>
  </section>
}

view SettingField(setting: Setting) {
  live field = Field {
    kind: :setting,
    name: setting.name,
    label: setting.label,
    quantity: setting.quantity,
    range: setting.range,
  }

  <NumberField
    field={@field}
    value={to_entry(setting.amount_in(workshop.job), setting.quantity, workshop.units)}
    on.change={number_field.report(workshop.set_amount(setting, value))}
  />
}

view YieldNote() {
  live yield_stress = workshop.job.material.yield_stress()
  live shown = workshop.units.show(:stress, in_pascals(@yield_stress))

  if workshop.job.stress_limit > @yield_stress {
    <p class="yield danger">"It bends for good at {@shown}, under your limit."</p>
  } else {
    <p class="yield muted">"This metal yields at about {@shown}."</p>
  }
}
