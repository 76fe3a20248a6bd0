// Capital letters, as wires.
import ./path
import ./point { Point }

// `width` is a share of the letter's height. `strokes` are divided by "|", and each starts where
// its vine will. A point is two digits, across and then down, on a grid from 0 to 8. A stroke
// bends toward a point that has "~", and doesn't pass through it.
pub data Glyph { width: F64, strokes: Str }

pub fn glyph_of(letter: Char) -> Glyph? {
  (width, strokes) = try shape(letter)
  Glyph { width, strokes }
}

table shape(letter: Char) -> (F64, Str)? {
  'A'         => (0.66, "08 40|88 40|16 76")
  'B'         => (0.52, "08 00 40 ~70 72 ~74 44|08 48 ~88 86 ~84 44 04")
  'C'         => (0.56, "87 ~78 58 ~08 04 ~00 50 ~70 81")
  'D'         => (0.56, "08 00|08 28 ~88 84 ~80 20 00")
  'E'         => (0.46, "88 08 00 80|04 64")
  'F'         => (0.46, "08 00 80|04 64")
  'G'         => (0.6, "45 85 ~88 48 ~08 04 ~00 50 ~70 81")
  'H'         => (0.54, "08 00|88 80|04 84")
  'I'         => (0.04, "48 40")
  'J'         => (0.42, "06 ~08 48 ~88 85 80")
  'K'         => (0.52, "08 00|88 04 80")
  'L'         => (0.44, "88 08 00")
  'M'         => (0.74, "08 00 45|88 80 45")
  'N'         => (0.56, "08 00|88 00|88 80")
  'O'         => (0.62, "48 ~08 04 ~00 40 ~80 84 ~88 48")
  'P'         => (0.52, "08 00 40 ~80 82 ~84 44 04")
  'Q'         => (0.62, "48 ~08 04 ~00 40 ~80 84 ~88 48|99 56")
  'R'         => (0.52, "08 00 40 ~80 82 ~84 44 04|88 44")
  'S'         => (0.52, "07 ~18 48 ~88 86 ~85 44 ~03 02 ~00 40 ~70 81")
  'T'         => (0.6, "48 40|00 80")
  'U'         => (0.56, "48 ~08 05 00|48 ~88 85 80")
  'V'         => (0.62, "48 00|48 80")
  'W'         => (0.92, "28 00|28 42|68 42|68 80")
  'X'         => (0.58, "08 80|88 00")
  'Y'         => (0.6, "48 44 00|44 80")
  'Z'         => (0.52, "88 08 80 00")
  '0'         => (0.48, "48 ~08 04 ~00 40 ~80 84 ~88 48")
  '1'         => (0.22, "88 80 02")
  '2'         => (0.5, "88 08 ~84 82 ~80 40 ~00 02")
  '3'         => (0.5, "07 ~18 48 ~88 86 ~84 34|01 ~10 40 ~80 82 ~84 34")
  '4'         => (0.58, "68 60 06 86")
  '5'         => (0.5, "07 ~18 48 ~88 85 ~83 43 03 10 80")
  '6'         => (0.5, "05 ~14 44 ~84 86 ~88 48 ~08 05 ~00 60")
  '7'         => (0.5, "28 80 00")
  '8'         => (0.5, "48 ~08 06 ~05 44 ~83 82 ~80 40 ~00 02 ~03 44 ~85 86 ~88 48")
  '9'         => (0.5, "28 ~88 83 ~80 40 ~00 02 ~04 44 ~74 83")
  '&'         => (0.64, "88 23 ~00 40 ~71 34 ~05 06 ~08 38 ~68 84")
  '-'         => (0.3, "04 84")
  '\'' or '’' => (0.08, "02 80")
  ' '         => (0.1, "")
  else        => none
}

// The letter's wires, for a letter whose top left corner is at `corner`.
pub fn Glyph.wires(self, corner: Point, height: F64) -> List<List<Point>> {
  var wires = List<List<Point>>()
  for stroke in @strokes.split('|') {
    var points = List<Point>(), bend: Point? = none
    for word in stroke.words() {
      (across, along) = (F64(word[word.size - 2] - '0'), F64(word[word.size - 1] - '0'))
      point = corner + Point(across * @width, along) * (height / 8.0)
      if word.starts_with("~") {
        bend = point
      } else if bend.take() is some(bulge) and points.last() is some(from) {
        points += path.curve(from, bulge, point)
      } else {
        points.push(point)
      }
    }

    if not points.is_empty() { wires.push(points) }
  }

  wires
}
