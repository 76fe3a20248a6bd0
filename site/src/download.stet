// Saving the label as a picture.
import browser
import icons { Icon }
import widgets/toasts
import ./art/png { png_of }
import ./art/scene
import ./art/svg
import ./studio

// This is 12 inches at the 300 dots an inch that printers ask for.
const pixels_across = 3600

fn save_png() {
  marks = scene.labeled(studio.garden, studio.label, studio.backing)
  bytes = png_of(marks, studio.label.paper, studio.backing, pixels_across) else return apologize()
  Files.download(Files.from_bytes("hops-label.png", "image/png", bytes))
}

fn apologize() {
  toasts.show("This browser couldn't make the PNG. Try the SVG.", kind: :error)
}

fn save_svg() {
  marks = scene.labeled(studio.garden, studio.label, studio.backing)
  text = svg.document(marks, studio.label.paper, studio.backing)
  Files.download(File([text], "hops-label.svg", type: "image/svg+xml"))
}

pub view Downloads() {
  <div class="row">
    <button class="primary" on.click={save_png()}><Icon name={icons.download}/>"Save PNG"</button>
    <button on.click={save_svg()}>"Save SVG"</button>
  </div>
  <label>
    <input
      type="checkbox"
      checked={studio.backing == :see_through}
      on.change={studio.set_backing(if checked { :see_through } else { :paper })}
    />
    "Leave out the paper"
  </label>
}
