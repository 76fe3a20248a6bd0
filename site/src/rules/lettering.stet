// Strings a name in wire, and plants a shoot for each stroke.
import ./alphabet { glyph_of }
import ./garden { Garden }
import ./point { Point, sheet_width, toward }
import ./wire { Wire }

// Any smaller, and a letter would be lost under its own vine.
const least_height = 90.0

// These are shares of a letter's height.
const letter_gap = 0.36
const line_gap = 0.42

const area_width = 960.0
const area_height = 450.0
const area_middle = 330.0

pub type Refusal = blank | too_long | no_shape(Char)

pub fn spell(name: Str) -> Garden fails Refusal {
  claim if succeeds { not result.is_worked }

  words: List<Text> = name.upper_ascii().words().list().map(word => "{word}")
  if words.is_empty() { fail Refusal.blank }
  for letter in words.join("").chars {
    if glyph_of(letter) is none { fail Refusal.no_shape(letter) }
  }

  lines = best_lines(words)
  height = height_for(lines)
  if height < least_height { fail Refusal.too_long }

  var garden = Garden { leaf_size: (7.0 + height / 12.0).to_int_clamped(14, 36) }
  top = area_middle - height * depth_of(lines) / 2.0
  for row, line in lines {
    string_line(edit garden, line, top + F64(row) * (1.0 + line_gap) * height, height)
  }

  Garden { ..garden, is_worked: false }
}

// One line or two, whichever gives the larger letters.
fn best_lines(words: [Text]) -> List<Text> {
  var best: List<Text> = [words.join(" ")]
  for split in 1..words.size {
    two: List<Text> = [words[..split].join(" "), words[split..].join(" ")]
    if height_for(two) > height_for(best) { best = two }
  }

  best
}

fn height_for(lines: [Text]) -> F64 {
  var height = min(area_height / depth_of(lines), 380.0)
  for line in lines { height = min(height, area_width / width_of(line)) }
  height
}

fn depth_of(lines: [Text]) -> F64 { F64(lines.size) * (1.0 + line_gap) - line_gap }

fn width_of(line: Str) -> F64 {
  var width = -letter_gap
  for letter in line.chars { width += (glyph_of(letter) else continue).width + letter_gap }
  width
}

fn string_line(edit garden: Garden, line: Str, top: F64, height: F64) {
  var left = (sheet_width - width_of(line) * height) / 2.0
  for letter in line.chars {
    glyph = glyph_of(letter) else continue
    strokes = glyph.wires(Point(left, top), height)
    middle = left + glyph.width * height / 2.0
    for stroke in strokes {
      foot = stroke[0]
      stands_alone = foot.y > top + 0.99 * height and strokes.count(other => other[0] == foot) == 1
      garden.add_wire(stroke)

      // With no vigor to spare, a vine stays on its own stroke and doesn't join the letters up.
      garden.plant(
        if stands_alone { shoot_beneath(foot, height) } else { shoot_beside(stroke, middle) },
        vigor: 0,
      )
    }

    left += (glyph.width + letter_gap) * height
  }
}

// The tip starts close, or it could swing past the foot and leave the bottom of the stroke bare.
fn shoot_beneath(foot: Point, height: F64) -> List<Point> {
  [foot + Point(0.0, 0.14 * height), foot + Point(0.0, 0.05 * height)]
}

// A stroke is upright if it goes no further across than this for each unit of its length. That only
// allows for rounding, which would otherwise pick its shoot's side.
const upright_slack = 0.01

// A shoot comes in at this angle to its stroke, about 40 degrees. That's enough to stand clear of
// the wire, while still heading the way that its vine should go.
const approach_angle = 0.7

// These are how far a shoot's ends are from the bead that it's aimed at. The tip is so near that it
// takes hold in its first tick, before it can swing to another stroke. The foot is just far enough
// back to give it a stem, and so a heading.
const tip_distance = 7.0
const foot_distance = 16.0

// Where strokes meet, the shoot starts right beside its own, a little way along.
fn shoot_beside(stroke: [Point], letter_middle: F64) -> List<Point> {
  wire = Wire.along(stroke)
  bead = min(5, wire.beads.size / 3)
  (aim, direction) = (wire.beads[bead], wire.direction_at(bead))

  // It comes from below. An upright has no underside, so there it comes from outside the letter, or
  // in an N it would start on the diagonal. Right and left are the stroke's own.
  is_upright = direction.x.abs() <= upright_slack
  is_on_right = if is_upright { stroke[0].x > letter_middle } else { direction.x > 0.0 }

  turn = if is_on_right { -approach_angle } else { approach_angle }
  approach = toward(direction.angle() + turn)
  [aim - approach * foot_distance, aim - approach * tip_distance]
}
