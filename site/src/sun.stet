// The sun, which is dragged along the top edge of the sheet.
import ./studio

pub view SunSlider() {
  <input
    class="sun"
    type="range"
    aria-label="Sun"
    min="-75"
    max="75"
    value={studio.garden.sun}
    on.change={studio.move_sun(value)}
  />
}
