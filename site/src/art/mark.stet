// A picture is a list of marks, from the back to the front. They say nothing about how they're
// painted, so the screen and the saved files all show the same thing.
import ../rules/point { Point }

// What a color is for. Each paper has its own color for every ink.
pub type Ink =
  | paper
  | outline
  | twine
  | lettering
  | stem
  | stem_behind
  | dark_leaf
  | leaf
  | light_leaf
  | young_leaf
  | vein
  | cone
  | cone_shade

pub type Shade = dark | middling | light

pub type Figure = leaf(has_five_lobes: Bool, shade: Shade) | cone | bud | peg

// A smooth line. Its ends are exact, and it bends round the points between them.
pub data Strand { points: List<Point>, width: F64, ink: Ink, is_outlined: Bool = true }

// A figure whose foot is at `at`, and which points along `angle`.
pub data Stamp { figure: Figure, at: Point, angle: F64 = 0.0, size: F64 }

// A line of text, which is centered on `at`. Words come after all other marks, and lie in a
// clearing where none of those show.
pub data Words { text: Text, at: Point, size: F64, is_italic: Bool }

pub fn Words.style(self) -> Literal {
  if @is_italic { "italic" } else { "normal" }
}

// The clearing is what lines of these widths cover, when they're drawn round each letter. The first
// should be enough, but a browser draws a wide line round a dot as a ring, which the others fill.
pub fn Words.clearing_widths(self) -> List<F64> {
  [1.0, 0.75, 0.5, 0.25].map(share => share * (10.0 + 0.3 * @size))
}

pub const typeface = "'Iowan Old Style', Palatino, Georgia, 'Liberation Serif', serif"

pub type Mark = strand(Strand) | stamp(Stamp) | words(Words)

// How much wider than a strand its outline is.
pub const outline_width = 1.5

// The strand is a chain of curves. This is where the one that bends round point `i` ends.
pub fn Strand.curve_end(self, i: Int) -> Point {
  if i + 2 >= @points.size {
    @points[@points.size - 1]
  } else {
    @points[i].mix(@points[i + 1], 0.5)
  }
}
