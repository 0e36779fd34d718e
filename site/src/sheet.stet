// The middle of the page: the board, and the ways to look at it.
import widgets/tabs
import ./bending { Arm }
import ./board { Board }
import ./easel
import ./heat { Measure }
import ./legend { Legend, Reading }
import ./suggestion
import ./toolbar { Toolbar }
import ./workshop

table Layer | label: Str             | measure: Measure {
  stress    | "Stress"               | :stress
  work      | "Work for weight"      | :work
  cut       | "Stress after the cut" | :stress
}

var layer = Layer.stress

// A stroke changes the section as it's drawn, so that's the one to show under the brush.
live arm: Arm? = if @layer == :cut and not easel.is_drawing {
  suggestion.lightened
} else {
  easel.arm
}

pub fn show_cut() { @layer = :cut }

pub view Sheet() {
  <section class="panel" aria-label="Drawing">
    <Toolbar/>
    <tabs.Tabs
      id="layers"
      aria-label="Color by"
      items={Layer.all}
      selected={@layer}
      on.select={@layer = value}
    >
      view label(item) { {item.label} }
    </tabs.Tabs>
    <tabs.Panel id="layers" class="layer">
      <Board arm={@arm} measure={@layer.measure} hatched={suggestion.hatched}/>
      if @arm is some(arm) {
        <Legend arm={arm} measure={@layer.measure} units={workshop.units}/>
      }
      <Reading arm={@arm} cursor={easel.cursor} units={workshop.units}/>
      <p id="board-keys" class="hint">
        "Arrows move the cursor, Space starts and ends a stroke, and Shift with an arrow moves the shape."
      </p>
    </tabs.Panel>
  </section>
}
