// The panel that offers a cut.
import ./bending { Arm }
import ./comparison { Comparison }
import ./cut { Cut }
import ./cutter { widest_cutter }
import ./planner { Approach, Method }
import ./remove_button { RemoveButton }
import ./suggestion
import ./target_field { CutSlider, TargetField }
import ./verdict { Verdict }
import ./wall { thickest_wall }
import ./working_units { in_nanometers }
import ./workshop

pub view Lighten(on.preview) {
  live drawn = Arm.of(workshop.sketch.metal, workshop.job)
  live original = Arm.of(workshop.sketch.original(), workshop.job)

  arm = @drawn else return

  <section class="panel" id="lighten">
    <h2>"Lighten it"</h2>
    <ApproachPicker approach={workshop.approach}/>
    <TargetField/>
    if suggestion.cut is some(offered) {
      <Offer cut={offered} on.preview={on.preview()}/>
    } else if suggestion.cuts.is_empty() {
      <p class="alert">{why_no_cut(Verdict.of(arm), workshop.approach)}</p>
    }
    if @original is some(before)
        and suggestion.lightened is some(after)
        and (suggestion.cut is not none or workshop.sketch.uncut is not none) {
      <Comparison
        original={before}
        lightened={after}
        heading={if suggestion.cut is none { "Now" } else { "After the cut" }}
        units={workshop.units}
      />
    }
    <div class="row">
      if suggestion.cut is some(offered) { <RemoveButton count={offered.removed.size}/> }
      if workshop.sketch.uncut is not none {
        <button class="link" on.click={if event.click_count < 2 { workshop.forget_original() }}>
          "Make this the original"
        </button>
      }
    </div>
  </section>
}

view ApproachPicker(approach: Approach) {
  <div class="row">
    <div class="segmented" role="group" aria-label="Where to cut">
      for method in Method.all {
        <button
          aria-pressed={method == approach.method}
          on.click={workshop.set_approach(Approach { ..approach, method })}
        >
          {method.label}
        </button>
      }
    </div>
  </div>
  <div class="row">
    <select
      aria-label="Cutter"
      value={approach.cutter}
      on.change={workshop.set_approach(Approach { ..approach, cutter: value })}
    >
      for cells in 1..=widest_cutter { <option value="{cells}">"{width_of(cells)} cutter"</option> }
    </select>
    <select
      aria-label="Thinnest wall"
      value={approach.wall}
      on.change={workshop.set_approach(Approach { ..approach, wall: value })}
    >
      for cells in 1..=thickest_wall { <option value="{cells}">"{width_of(cells)} wall"</option> }
    </select>
  </div>
}

fn width_of(cells: Int) -> Text {
  workshop.units.show_in_full(:length, in_nanometers(cells * workshop.job.cell_side))
}

view Offer(cut: Cut, on.preview) {
  live saved = workshop.units.show(:mass, cut.job.kilograms(cut.removed.size))

  <p class="offer">"The hatched cells can go, which saves " <strong>{@saved}</strong> "."</p>
  if suggestion.cuts.size > 1 { <CutSlider on.preview={on.preview()}/> }
}

fn why_no_cut(verdict: Verdict, approach: Approach) -> Text {
  if verdict == :in_pieces {
    return "Join the pieces, or erase the strays, to get a suggestion."
  }

  if verdict != :sound {
    return "The arm is already over a limit. Add metal far from the balance point, thicken its web, or ease the load."
  }

  var finer = List<Str>()
  if approach.cutter > 1 { finer.push("a smaller cutter") }
  if approach.wall > 1 { finer.push("a thinner wall") }
  match approach.method {
    :hollow => {
      finer.push("looser limits")
      "The search found no more to hollow out. Try {finer.join(", ")}, or cutting anywhere."
    }
    :anywhere => {
      advice = if finer.is_empty() { "" } else { " Try {finer.join(" or ")}." }
      "The search found no more to remove within your limits.{advice}"
    }
  }
}
