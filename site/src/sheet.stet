// The middle of the page: the board, and the ways to look at it.
import widgets/tabs
import ./board { Board }
import ./easel
import ./heat { Measure }
import ./legend { Legend }
import ./toolbar { Toolbar }
import ./workshop

table Layer | label: Str        | measure: Measure {
  stress    | "Stress"          | :stress
  work      | "Work for weight" | :work
}

var layer = Layer.stress

pub view Sheet() {
  <section class="panel" aria-label="Drawing">
    <Toolbar/>
    <tabs.Tabs
      id="layers"
      aria-label="Color by"
      items={Layer.all}
      selected={@layer}
      on.select={@layer = value}
    >
      view label(item) { {item.label} }
    </tabs.Tabs>
    <tabs.Panel id="layers" class="layer">
      <Board arm={easel.arm} measure={@layer.measure}/>
      if easel.arm is some(arm) {
        <Legend arm={arm} measure={@layer.measure} units={workshop.units}/>
      }
    </tabs.Panel>
  </section>
}
