// Paints marks on a canvas.
import browser
import math { tau }
import ../rules/point { Point, sheet_height, sheet_width }
import ./figures { box_corner, box_width }
import ./mark { Figure, Mark, Stamp, Strand, Words, outline_width, typeface }
import ./paper { Backing, Palette, color_in }

// `scale` is how many of the canvas's pixels there are to one unit of the sheet.
pub data Painter { pen: CanvasRenderingContext2D, palette: Palette, scale: F64, backing: Backing }

// Wipes a canvas, fits the sheet to it and lays any paper.
pub fn Painter.new(
  canvas: HTMLCanvasElement,
  pixels_across: Int,
  palette: Palette,
  backing: Backing,
) -> Painter? {
  scale = F64(pixels_across) / sheet_width
  if canvas.width != pixels_across {
    canvas.width = pixels_across
    canvas.height = (sheet_height * scale).floor()
  }

  pen = try canvas.get_context("2d")
  pen.set_transform(scale, 0, 0, scale, 0, 0)
  pen.clear_rect(0, 0, sheet_width, sheet_height)
  pen.line_join = :round
  if backing == :paper {
    pen.fill_style = color_in(palette, :paper)
    pen.fill_rect(0, 0, sheet_width, sheet_height)
  }

  Painter { pen, palette, scale, backing }
}

pub fn Painter.paint(self, marks: [Mark]) {
  for mark in marks {
    match mark {
      :strand(strand) => @paint_strand(strand)
      :stamp(stamp) => @paint_stamp(stamp)
      :words(words) => @paint_clearing(words)
    }
  }

  // The letters come last, so that one line's clearing takes nothing from another.
  for mark in marks {
    if mark is :words(words) { @paint_words(words) }
  }
}

// A circle that shows on any paper.
pub fn Painter.paint_ring(self, at: Point, radius: F64, color: Str) {
  @pen.begin_path()
  @pen.arc(at.x, at.y, radius, 0, tau)
  for (width, style) in [(5.0, "#1c1410"), (2.5, color)] {
    @pen.line_width = width
    @pen.stroke_style = style
    @pen.stroke()
  }
}

fn Painter.paint_strand(self, strand: Strand) {
  [first, .., last] = strand.points else return
  @pen.begin_path()
  @pen.move_to(first.x, first.y)
  for i in 1..strand.points.size - 1 {
    end = strand.curve_end(i)
    @pen.quadratic_curve_to(strand.points[i].x, strand.points[i].y, end.x, end.y)
  }

  @pen.line_to(last.x, last.y)

  // The outline has no ends, so that one strand joins the next without a seam.
  if strand.is_outlined {
    @pen.line_cap = :butt
    @pen.line_width = strand.width + outline_width
    @pen.stroke_style = color_in(@palette, :outline)
    @pen.stroke()
  }

  @pen.line_cap = :round
  @pen.line_width = strand.width
  @pen.stroke_style = color_in(@palette, strand.ink)
  @pen.stroke()
}

fn Painter.set_type(self, words: Words) {
  @pen.font = "{words.style()} {words.size}px {typeface}"
  @pen.text_align = :center
}

// With no paper to paint it in, the clearing is rubbed out.
fn Painter.paint_clearing(self, words: Words) {
  @pen.save()
  if @backing == :see_through { @pen.global_composite_operation = :destination_out }
  @set_type(words)
  @pen.stroke_style = color_in(@palette, :paper)
  for width in words.clearing_widths() {
    @pen.line_width = width
    @pen.stroke_text(words.text, words.at.x, words.at.y)
  }

  @pen.restore()
}

fn Painter.paint_words(self, words: Words) {
  @set_type(words)
  @pen.fill_style = color_in(@palette, :lettering)
  @pen.fill_text(words.text, words.at.x, words.at.y)
}

fn Painter.paint_stamp(self, stamp: Stamp) {
  zoom = stamp.size / figures.length
  image = sprite(stamp.figure, @palette, box_width * zoom * @scale)
  @pen.save()
  @pen.translate(stamp.at.x, stamp.at.y)
  @pen.rotate(stamp.angle)
  @pen.draw_image(
    image,
    box_corner.x * zoom,
    box_corner.y * zoom,
    box_width * zoom,
    box_width * zoom,
  )
  @pen.restore()
}

// Filling hundreds of toothed leaves in every frame would be slow. So each figure is drawn once at
// each of a few sizes, and copied from there.
var sprites = Map<(Figure, Palette, Int), HTMLCanvasElement>()

fn sprite(figure: Figure, palette: Palette, shown_pixels: F64) -> HTMLCanvasElement {
  var pixels = 16
  while F64(pixels) < 1.3 * shown_pixels { pixels += pixels / 2 }
  if @sprites.get((figure, palette, pixels)) is some(image) { return image }

  image = draw_figure(figure, palette, pixels)
  @sprites[(figure, palette, pixels)] = image
  image
}

fn draw_figure(figure: Figure, palette: Palette, pixels: Int) -> HTMLCanvasElement {
  image = document.create_element("canvas")
  image.width = pixels
  image.height = pixels
  pen = image.get_context("2d") else return image
  pen.scale(F64(pixels) / box_width, F64(pixels) / box_width)
  pen.translate(-box_corner.x, -box_corner.y)
  pen.line_join = :round
  pen.line_cap = :round
  for part in figures.parts_of(figure) {
    path = Path2D(part.path)
    if part.fill is some(ink) {
      pen.fill_style = color_in(palette, ink)
      pen.fill(path)
    }

    if part.stroke is some(ink) {
      pen.stroke_style = color_in(palette, ink)
      pen.line_width = part.width
      pen.stroke(path)
    }
  }

  image
}
