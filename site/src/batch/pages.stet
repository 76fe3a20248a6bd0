// What's on a batch's pages. The preview, the printout and the saved file all come from here.
import markup
import ../art/details { Bottle }
import ../art/label { Caption, Label }
import ../art/mark { Words }
import ../art/paper { Backing }
import ../art/svg
import ../rules/garden { WordsAt }
import ../rules/point { sheet_height, sheet_width }
import ./layout { Batch, Placed, mm }

// All that the pages need but the garden.
pub data Pages {
  batch: Batch,
  is_numbered: Bool,
  label: Label,
  words_at: WordsAt,
  backing: Backing,
}

// Five points, in millimetres.
const smallest_type = 5.0 * 25.4 / 72.0

fn Pages.lines(self, caption: Caption, number: Int) -> List<Words> {
  bottle: Bottle? = if @is_numbered { Bottle { number, out_of: @batch.bottles } } else { none }
  @label.lines(caption, @words_at, bottle)
}

pub fn Pages.too_small(self) -> List<Caption> {
  scale = F64(@batch.label_width) / sheet_width
  Caption.all.filter(caption => @lines(caption, 1).any(line => line.size * scale < smallest_type))
}

// One bottle's label. `placing` is the SVG transform that takes it, upright and in millimetres, to
// its place on the page.
pub data Face { key bottle: Int, placing: Text, width: F64, height: F64, lines: List<Words> }

pub fn Pages.faces(self, page: Int) -> List<Face> { @batch.labels_on(page).map(it => @face(it)) }

fn Pages.face(self, placed: Placed) -> Face {
  Placed { bottle, box } = placed
  lines = Caption.all.flat_map(caption => @lines(caption, bottle))
  (top, width, height) = (length(box.top), length(box.width), length(box.height))
  if box.is_turned() {
    placing = "translate({length(box.left + box.width)} {top}) rotate(90)"
    Face { bottle, placing, width: height, height: width, lines }
  } else {
    Face { bottle, placing: "translate({length(box.left)} {top})", width, height, lines }
  }
}

// In SVG's notation for a path.
pub fn Pages.cut_marks(self, page: Int) -> Text {
  @batch.cut_marks(page)
    .map(it => "M{length(it.left)} {length(it.top)}l{length(it.width)} {length(it.height)}")
    .join("")
}

pub const cut_mark_width = 0.2

pub fn Pages.size(self) -> (F64, F64) {
  (length(@batch.page_size.width), length(@batch.page_size.height))
}

// One page as an SVG file of its true size. All its labels show the one drawing of the garden.
pub fn Pages.file(self, page: Int, artwork: Html) -> Text {
  (width, height) = @size()
  white: Html = if @backing == :paper {
    "<rect width='100%' height='100%' fill='white'/>"
  } else {
    ""
  }

  labels = @faces(page).map(face => @drawing_of(face))
  file: Html = """
    <svg xmlns='http://www.w3.org/2000/svg' width='{width}mm' height='{height}mm'
      viewBox='0 0 {width} {height}'><defs><g id='artwork'>{artwork}</g></defs>{white}{labels}
      <path d='{@cut_marks(page)}' stroke='black' stroke-width='{cut_mark_width}'/></svg>
    """
  file.xml()
}

// The inner <svg> crops any growth that strays off the sheet.
fn Pages.drawing_of(self, face: Face) -> Html {
  picture =
    svg.lettered("<use href='#artwork'/>", face.lines, @label.paper, @backing, number: face.bottle)
  """
    <g transform='{face.placing}'><svg width='{face.width}' height='{face.height}'
      viewBox='0 0 {sheet_width} {sheet_height}'>{picture}</svg></g>
    """
}

// In millimetres, to the nearest thousandth.
fn length(sixtieths: Int) -> F64 { (F64(sixtieths) * 1000.0 / F64(mm)).round() / 1000.0 }
