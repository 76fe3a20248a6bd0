// Writes marks as an SVG file, which prints sharply at any size.
import markup
import ../rules/point { sheet_height, sheet_width }
import ./figures { pair }
import ./mark { Figure, Ink, Mark, Stamp, Strand, Words, outline_width, typeface }
import ./paper { Backing, Paper }

pub fn document(marks: [Mark], paper: Paper, backing: Backing) -> Text {
  lines = marks.filter_map(mark => if mark is :words(words) { words } else { none })
  elements = lettered(artwork(marks, paper), lines, paper, backing)
  file: Html = """
    <svg xmlns='http://www.w3.org/2000/svg' viewBox='0 0 {sheet_width} {sheet_height}'>{elements}</svg>
    """
  file.xml()
}

// All the marks but the words.
pub fn artwork(marks: [Mark], paper: Paper) -> Html {
  var elements = List<Html>(), used = List<Figure>()
  for mark in marks {
    match mark {
      :strand(strand) => elements += strand_paths(strand, paper)
      :words(_) => {}
      :stamp(stamp) => {
        // Each figure is written out once, just before it's first used.
        number = used.find(stamp.figure) else used.size
        if number == used.size {
          used.push(stamp.figure)
          elements.push(definition(stamp.figure, number, paper))
        }

        elements.push(use_of(stamp, number))
      }
    }
  }

  "<g fill='none' stroke-linecap='round' stroke-linejoin='round'>{elements}</g>"
}

// Puts any paper behind some artwork, and the words in front, in their clearing. With no paper, the
// clearing is a hole in the artwork. `number` keeps the ids of several labels apart.
pub fn lettered(
  art: Html,
  lines: [Words],
  paper: Paper,
  backing: Backing,
  number: Int = 1,
) -> Html {
  var letters = List<Html>(), clearings = List<Html>()
  for i, words in lines {
    letters.push(line_of_text(words, paper, "label-{number}-line-{i}"))
    for width in words.clearing_widths() {
      clearings.push("<use href='#label-{number}-line-{i}' stroke-width='{width.to_fixed(1)}'/>")
    }
  }

  color = if backing == :paper { paper.color(:paper) } else { "black" }
  clearing: Html = "<g stroke='{color}' stroke-linejoin='round'>{clearings}</g>"
  if backing == :paper { return "{whole_sheet(color)}{art}{clearing}{letters}" }
  """
    <mask id='label-{number}-clearing' maskUnits='userSpaceOnUse' x='0' y='0' width='{sheet_width}'
      height='{sheet_height}'>{whole_sheet("white")}{clearing}</mask>
    <g mask='url(#label-{number}-clearing)'>{art}</g>{letters}
    """
}

fn whole_sheet(color: Str) -> Html { "<rect width='100%' height='100%' fill='{color}'/>" }

fn strand_paths(strand: Strand, paper: Paper) -> List<Html> {
  [first, .., last] = strand.points else return []
  var route = "M{pair(first)}"
  for i in 1..strand.points.size - 1 {
    route.add("Q{pair(strand.points[i])} {pair(strand.curve_end(i))}")
  }

  route.add("L{pair(last)}")

  line = stroked(route, paper.color(strand.ink), strand.width, "round")
  if not strand.is_outlined { return [line] }
  [stroked(route, paper.color(:outline), strand.width + outline_width, "butt"), line]
}

fn stroked(route: Str, color: Str, width: F64, cap: Str) -> Html {
  "<path d='{route}' stroke='{color}' stroke-width='{width.to_fixed(1)}' stroke-linecap='{cap}'/>"
}

fn definition(figure: Figure, number: Int, paper: Paper) -> Html {
  var paths = List<Html>()
  for part in figures.parts_of(figure) {
    (fill, stroke) = (paint(part.fill, paper), paint(part.stroke, paper))
    paths.push(
      "<path d='{part.path}' fill='{fill}' stroke='{stroke}' stroke-width='{part.width}'/>"
    )
  }

  "<defs><g id='{name_of(figure)}-{number}'>{paths}</g></defs>"
}

table name_of(figure: Figure) -> Literal {
  :leaf(_, _) => "leaf"
  :cone       => "cone"
  :bud        => "bud"
  :peg        => "peg"
}

fn paint(ink: Ink?, paper: Paper) -> Literal { paper.color(ink else return "none") }

fn use_of(stamp: Stamp, number: Int) -> Html {
  degrees = stamp.angle.to_degrees().to_fixed(1)
  zoom = (stamp.size / figures.length).to_fixed(3)
  placing = "translate({pair(stamp.at)}) rotate({degrees}) scale({zoom})"
  "<use href='#{name_of(stamp.figure)}-{number}' transform='{placing}'/>"
}

// A viewer would close up a run of spaces, unless it's told to preserve them.
fn line_of_text(words: Words, paper: Paper, id: Str) -> Html {
  """
    <text id='{id}' x='{words.at.x}' y='{words.at.y}' text-anchor='middle'
      fill='{paper.color(:lettering)}' font-family='{typeface}' font-size='{words.size.to_fixed(1)}'
      font-style='{words.style()}' xml:space='preserve'>{words.text}</text>
    """
}
