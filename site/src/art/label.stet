// What makes a garden into a label: its words, its paper and the rule round its edge.
import json { Json }
import ../rules/garden { WordsAt }
import ../rules/point { Point, sheet_height, sheet_width }
import ./mark { Mark, Strand, Words }
import ./paper { Paper }

pub data Label is Json {
  title: Text = "Backyard Pale Ale",
  subtitle: Text = "grown and brewed at home",
  paper: Paper = :pale,
}

// The title's baseline, and how wide the words may be.
table space_at(place: WordsAt) -> (F64, F64) {
  :top    => (125.0, 1000.0)
  :middle => (405.0, 500.0)
  :bottom => (672.0, 1000.0)
}

pub fn Label.words(self, place: WordsAt) -> List<Mark> {
  (baseline, width) = space_at(place)
  var marks = List<Mark>()
  for (text, drop, largest, is_italic) in [
    (@title.trim(), 0.0, 72.0, false), (@subtitle.trim(), 52.0, 32.0, true),
  ] {
    if text.is_empty() { continue }
    at = Point(sheet_width / 2.0, baseline + drop)
    marks.push(:words(Words { text, at, size: min(largest, width / ems_in(text)), is_italic }))
  }

  marks
}

// A generous guess at a line's width. It can't be measured, as a saved SVG uses its reader's fonts.
fn ems_in(text: Str) -> F64 {
  var ems = 0.0
  for letter in text.chars { ems += ems_of(letter) }
  ems
}

table ems_of(letter: Char) -> F64 {
  ' ' or 'i' or 'l' or 'j' or 't' or 'f' or '.' or ',' => 0.33
  'm' or 'w' or 'M' or 'W' => 0.98
  'A'..='Z' or '&'         => 0.76
  '!'..='~'                => 0.55
  'À'..='ӿ'                => 0.7
  else                     => 1.1
}

// A thick line and a thin one, with rounded corners.
pub fn rule() -> List<Mark> { [rounded_box(16.0, 2.6), rounded_box(23.0, 0.9)] }

fn rounded_box(inset: F64, width: F64) -> Mark {
  (right, bottom) = (sheet_width - inset, sheet_height - inset)
  corners = [Point(inset, inset), Point(right, inset), Point(right, bottom), Point(inset, bottom)]
  start = corners[3].mix(corners[0], 0.5)
  var points: List<Point> = [start]
  for i, corner in corners {
    (before, after) = (corners[(i + 3) % 4], corners[(i + 1) % 4])
    cut = 2.0 * (38.0 - inset)
    points += [
      corner.mix(before, cut / corner.distance(before)),
      corner,
      corner.mix(after, cut / corner.distance(after)),
    ]
  }

  :strand(Strand { points: points + [start], width, ink: :lettering, is_outlined: false })
}

test "long words are set smaller, and blank ones are left out" {
  marks = Label { title: "a".repeat(20), subtitle: " " }.words(:middle)
  expect marks is [:words(words)] and words.size.round() == 45.0
}
