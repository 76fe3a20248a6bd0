// Saving the label as a picture.
import browser
import codec
import icons { Icon }
import widgets/toasts
import ./art/mark { Mark }
import ./art/painter { Painter }
import ./art/scene
import ./art/svg
import ./studio

// This is 12 inches at the 300 dots an inch that printers ask for.
const pixels_across = 3600

pub var is_transparent = false

fn save_png() {
  marks = scene.labeled(studio.garden, studio.label, has_rule: not @is_transparent)
  bytes = png_of(marks, pixels_across, not @is_transparent) else return apologize()
  Files.download(Files.from_bytes("hops-label.png", "image/png", bytes))
}

pub fn png_of(marks: [Mark], width: Int, has_paper: Bool) -> List<u8>? {
  canvas = document.create_element("canvas")
  painter = try Painter(canvas, width, :living(studio.label.paper), has_paper: has_paper)
  painter.paint(marks)

  // A busy browser can put off making a blob for a long time, but it makes a data URL at once.
  address = try canvas.to_data_url("image/png").as_text()
  codec.from_base64(try address.strip_prefix("data:image/png;base64,"))
}

fn apologize() {
  toasts.show("This browser couldn't make the PNG. Try the SVG.", kind: :error)
}

fn save_svg() {
  marks = scene.labeled(studio.garden, studio.label, has_rule: not @is_transparent)
  text = svg.document(marks, studio.label.paper, not @is_transparent)
  Files.download(File([text], "hops-label.svg", type: "image/svg+xml"))
}

pub view Downloads() {
  <div class="row">
    <button class="primary" on.click={save_png()}><Icon name={icons.download}/>"Save PNG"</button>
    <button on.click={save_svg()}>"Save SVG"</button>
  </div>
  <label><input type="checkbox" checked={edit @is_transparent}/>"Leave out the paper"</label>
}
