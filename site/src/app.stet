import widgets/tooltips
import ./commands
import ./download { Download }
import ./easel
import ./job_form { JobForm }
import ./lighten { Lighten }
import ./properties { Properties }
import ./results { Results }
import ./rose { Rose }
import ./scrolling
import ./sheet { Sheet }
import ./stock_picker { StockPicker }
import ./suggestion
import ./workshop

view Page() {
  <main
    class.held={scrolling.held_height is not none}
    style.min-height="{scrolling.held_height else 0.0}px"
    on.keydown={commands.hear_key(event)}
  >
    <header>
      <h1>"Beam Section Sketcher"</h1>
      <p class="muted">
        "Paint an arm's cross section, see how it bends, and find the metal it can do without."
      </p>
      // Under the board, the hints that come and go would move this as it was being pressed.
      <Download/>
    </header>
    <div class="setup">
      <StockPicker/>
      <JobForm/>
      if easel.arm is some(arm) {
        <Rose
          arm={arm}
          lightened={if suggestion.hatched.is_empty() { none } else { suggestion.lightened }}
          units={workshop.units}
        />
      }
    </div>
    <div class="drawing">
      <Sheet/>
      if easel.arm is some(arm) { <Properties arm={arm} units={workshop.units}/> }
    </div>
    <div class="results">
      if easel.arm is some(arm) {
        <Results arm={arm} units={workshop.units}/>
        <Lighten on.preview={sheet.show_cut()}/>
      } else {
        <p class="panel empty">
          "There's no metal yet. Paint some on the grid, or pick a shape to start from."
        </p>
      }
      <p class="caveat hint">
        "The arm is fixed at one end, and the load hangs from the other. The figures leave out "
        "twisting, buckling, fatigue, sharp corners and the arm's own weight. Thin or open shapes "
        "can fail in those ways first, so check them before you cut."
      </p>
    </div>
    <tooltips.Tooltips/>
  </main>
}
