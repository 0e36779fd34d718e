import ./properties { Properties }
import ./sheet { Sheet }
import ./stock_picker { StockPicker }
import ./workshop

view Page() {
  <main>
    <header>
      <h1>"Beam Section Sketcher"</h1>
      <p class="muted">
        "Paint an arm's cross section, see how it bends, and find the metal it can do without."
      </p>
    </header>
    <div class="setup">
      <StockPicker/>
      if workshop.arm is some(arm) { <Properties arm={arm} units={workshop.units}/> }
    </div>
    <div class="drawing">
      <Sheet/>
    </div>
  </main>
}
