// Paints marks as a PNG file.
import browser
import codec
import ./mark { Mark }
import ./painter { Painter }
import ./paper { Backing, Paper }

pub fn png_of(marks: [Mark], paper: Paper, backing: Backing, pixels_across: Int) -> List<u8>? {
  canvas = document.create_element("canvas")
  painter = try Painter(canvas, pixels_across, :living(paper), backing)
  painter.paint(marks)

  // A busy browser can put off making a blob for a long time, but it makes a data URL at once.
  address = try canvas.to_data_url("image/png").as_text()
  codec.from_base64(try address.strip_prefix("data:image/png;base64,"))
}
