// Saving the label as a picture.
import browser
import icons { Icon }
import widgets/toasts
import ./art/painter { Painter }
import ./art/scene
import ./art/svg
import ./studio

// This is 12 inches at the 300 dots an inch that printers ask for.
const pixels_across = 3600

var is_transparent = false

action save_png() {
  skip if running

  canvas = document.create_element("canvas")
  painter = Painter(canvas, pixels_across, :living(studio.label.paper)) else return apologize()
  if not @is_transparent { painter.paint_paper() }
  painter.paint(scene.labeled(studio.garden, studio.label, has_rule: not @is_transparent))
  picture = await canvas.blob("image/png") else return apologize()
  Files.download(File([picture], "hops-label.png", type: "image/png"))
}

fn apologize() {
  toasts.show("This browser couldn't make the PNG. Try the SVG.", kind: :error)
}

fn save_svg() {
  marks = scene.labeled(studio.garden, studio.label, has_rule: not @is_transparent)
  text = svg.document(marks, studio.label.paper, not @is_transparent)
  Files.download(File([text], "hops-label.svg", type: "image/svg+xml"))
}

pub view Downloads() {
  <div class="row">
    <button class="primary" on.click={save_png()}><Icon name={icons.download}/>"Save PNG"</button>
    <button on.click={save_svg()}>"Save SVG"</button>
  </div>
  <label><input type="checkbox" checked={edit @is_transparent}/>"Leave out the paper"</label>
}
