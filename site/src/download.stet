import browser
import icons { Icon }
import ./dxf { dxf_of }
import ./workshop

pub view Download() {
  <div class="download">
    <button
      aria-describedby="download-hint"
      disabled={workshop.sketch.metal.is_empty()}
      on.click={download()}
    >
      <Icon name={icons.download}/>
      "Download DXF"
    </button>
    <p id="download-hint" class="hint">
      "Hatched cells are still metal in the file until you press Remove."
    </p>
  </div>
}

fn download() {
  text = dxf_of(workshop.sketch.metal, workshop.job.cell_side, workshop.units)
  Files.download(File([text], "section.dxf"))
}
