import ./grid { grid_size }
import ./outline { fill_path }
import ./stock { Stock }
import ./workshop

pub view StockPicker() {
  <section class="panel">
    <h2>"Start from"</h2>
    <div class="shapes">
      for shape in Stock.all {
        <button class="ghost" on.click={workshop.start_from(shape)}>
          <svg viewBox="0 0 {grid_size} {grid_size}" aria-hidden="true">
            <path d={fill_path(shape.section().cells)}/>
          </svg>
          {shape.label}
        </button>
      }
    </div>
  </section>
}
