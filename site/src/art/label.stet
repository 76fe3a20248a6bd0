// What makes a garden into a label: its words, its paper and the rule round its edge.
import json { Json }
import ../rules/garden { WordsAt }
import ../rules/point { Point, sheet_height, sheet_width }
import ./details { Bottle, Details }
import ./mark { Mark, Strand, Words }
import ./paper { Paper }

pub data Label is Json {
  title: Text = "Backyard Pale Ale",
  subtitle: Text = "grown and brewed at home",
  details: Details = Details {},
  paper: Paper = :pale,
}

// The title's baseline, how wide the words may be, and whether the details may take two lines.
table space_at(place: WordsAt) -> (F64, F64, Bool) {
  :top    => (125.0, 1000.0, false)
  :middle => (405.0, 500.0, true)
  :bottom => (672.0, 1000.0, false)
}

// `drop` is how far below the title's baseline a caption begins, and `largest` is its size if it
// fits.
pub table Caption | drop: F64 | largest: F64 {
  title           | 0.0       | 72.0
  subtitle        | 52.0      | 32.0
  details         | 86.0      | 26.0
}

const line_spacing = 32.0

pub fn Label.words(self, place: WordsAt) -> List<Mark> {
  Caption.all.flat_map(caption => @lines(caption, place)).map(line => :words(line))
}

pub fn Label.lines(self, caption: Caption, place: WordsAt, bottle: Bottle? = none) -> List<Words> {
  (baseline, width, _) = space_at(place)
  (texts, ems) = match caption {
    :title => one_line(@title)
    :subtitle => one_line(@subtitle)
    :details => detail_lines(@details, place, bottle)
  }

  List.filled_by(texts.size, i => Words {
    text: texts[i],
    at: Point(sheet_width / 2.0, baseline + caption.drop + line_spacing * F64(i)),
    size: min(caption.largest, width / ems),
    is_italic: caption == :subtitle,
  })
}

// These two give the lines that aren't blank, and the width in ems that they need.
fn one_line(typed: Str) -> (List<Text>, F64) {
  text = typed.trim()
  (if text.is_empty() { [] } else { [text] }, ems_in(text))
}

// The last bottle's number is the widest. Going by that one sets every label of a batch alike.
fn detail_lines(details: Details, place: WordsAt, bottle: Bottle?) -> (List<Text>, F64) {
  (_, width, may_break) = space_at(place)
  widest = details.phrases(bottle.map(it => Bottle { ..it, number: it.out_of }))
  var first_line = widest.size
  if may_break and ems_when_broken(widest, first_line) * Caption.details.largest > width {
    for count in 1..widest.size {
      if ems_when_broken(widest, count) < ems_when_broken(widest, first_line) { first_line = count }
    }
  }

  lines = broken(details.phrases(bottle), first_line).filter(line => not line.is_empty())
  (lines, ems_when_broken(widest, first_line))
}

// Two lines, of which the first has `count` phrases.
fn broken(phrases: [Text], count: Int) -> [Text; 2] {
  [phrases[..count].join(" · "), phrases[count..].join(" · ")]
}

fn ems_when_broken(phrases: [Text], count: Int) -> F64 {
  [first, second] = broken(phrases, count)
  max(ems_in(first), ems_in(second))
}

// A generous guess at a line's width. It can't be measured, as a saved SVG uses its reader's fonts.
fn ems_in(text: Str) -> F64 {
  var ems = 0.0
  for letter in text.chars { ems += ems_of(letter) }
  ems
}

table ems_of(letter: Char) -> F64 {
  ' ' or 'i' or 'l' or 'j' or 't' or 'f' or '.' or ',' => 0.33
  'm' or 'w' or 'M' or 'W' => 0.98
  'A'..='Z' or '&'         => 0.76
  '!'..='~'                => 0.55
  'À'..='ӿ'                => 0.7
  else                     => 1.1
}

// A thick line and a thin one, with rounded corners.
pub fn rule() -> List<Mark> { [rounded_box(16.0, 2.6), rounded_box(23.0, 0.9)] }

fn rounded_box(inset: F64, width: F64) -> Mark {
  (right, bottom) = (sheet_width - inset, sheet_height - inset)
  corners = [Point(inset, inset), Point(right, inset), Point(right, bottom), Point(inset, bottom)]
  start = corners[3].mix(corners[0], 0.5)
  var points: List<Point> = [start]
  for i, corner in corners {
    (before, after) = (corners[(i + 3) % 4], corners[(i + 1) % 4])
    cut = 2.0 * (38.0 - inset)
    points += [
      corner.mix(before, cut / corner.distance(before)),
      corner,
      corner.mix(after, cut / corner.distance(after)),
    ]
  }

  :strand(Strand { points: points + [start], width, ink: :lettering, is_outlined: false })
}
