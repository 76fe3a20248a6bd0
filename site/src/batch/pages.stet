// Draws a batch's pages as SVG. The preview, the printout and the saved file all come from here.
import markup
import ../art/details { Bottle }
import ../art/label { Label, Part }
import ../art/mark { Words }
import ../art/svg
import ../rules/garden { WordsAt }
import ../rules/point { sheet_height, sheet_width }
import ./layout { Batch, Box, Placed, mm }

// All that the pages need but the garden. Each label shows whatever has the id "artwork" for that,
// so it's only drawn once, and they can't differ.
pub data Pages { batch: Batch, is_numbered: Bool, label: Label, words_at: WordsAt, has_paper: Bool }

// Five points, in millimetres.
const smallest_type = 5.0 * 25.4 / 72.0

fn Pages.lines(self, part: Part, number: Int) -> List<Words> {
  bottle: Bottle? = if @is_numbered { Bottle { number, out_of: @batch.bottles } } else { none }
  @label.lines(part, @words_at, bottle)
}

pub fn Pages.too_small(self) -> List<Part> {
  scale = F64(@batch.label_width) / sheet_width
  Part.all.filter(part => @lines(part, 1).any(line => line.size * scale < smallest_type))
}

// One page as a file of its own.
pub fn Pages.file(self, page: Int, artwork: Html) -> Text {
  @drawing(page, "saved", "<defs><g id='artwork'>{artwork}</g></defs>").xml()
}

// One page at its true size. Drawings that share a document each need their own `scope` or page.
pub fn Pages.drawing(self, page: Int, scope: Literal, definitions: Html = "") -> Html {
  (width, height) = (length(@batch.page_size.width), length(@batch.page_size.height))
  white: Html = if @has_paper { "<rect width='100%' height='100%' fill='white'/>" } else { "" }
  labels = @batch.labels_on(page).map(it => @label_at(it, scope))
  marks = @batch.cut_marks(page).map(cut_mark)
  """
    <svg xmlns='http://www.w3.org/2000/svg' width='{width}mm' height='{height}mm'
      viewBox='0 0 {width} {height}'>{definitions}{white}{labels}
      <g stroke='black' stroke-width='0.2'>{marks}</g></svg>
    """
}

// The inner <svg> crops any growth that strays off the sheet.
fn Pages.label_at(self, placed: Placed, scope: Literal) -> Html {
  box = placed.box
  (placing, width, height) = if box.is_turned() {
    (
      "translate({length(box.left + box.width)} {length(box.top)}) rotate(90)",
      box.height,
      box.width,
    )
  } else {
    ("translate({length(box.left)} {length(box.top)})", box.width, box.height)
  }

  lines = Part.all.flat_map(part => @lines(part, placed.bottle))
  picture = svg.lettered(
    "<use href='#artwork'/>",
    lines,
    @label.paper,
    @has_paper,
    scope: scope,
    number: placed.bottle,
  )
  """
    <g transform='{placing}'><svg width='{length(width)}' height='{length(height)}'
      viewBox='0 0 {sheet_width} {sheet_height}'>{picture}</svg></g>
    """
}

fn cut_mark(mark: Box) -> Html {
  (right, bottom) = (mark.left + mark.width, mark.top + mark.height)
  "<line x1='{length(mark.left)}' y1='{length(mark.top)}' x2='{length(right)}' y2='{length(bottom)}'/>"
}

// In millimetres, to the nearest thousandth.
fn length(sixtieths: Int) -> F64 { (F64(sixtieths) * 1000.0 / F64(mm)).round() / 1000.0 }
