// Lines through a list of points, such as the stroke that a hand draws.
import ./point { Point }

// Wires and stems are both made of points that are about this far apart.
pub const spacing = 3.5

pub fn length(points: [Point]) -> F64 {
  var total = 0.0
  for i in 1..points.size { total += points[i - 1].distance(points[i]) }
  total
}

// The same line with the same ends, as points that are evenly spaced along it.
pub fn evened(points: [Point]) -> List<Point> {
  first = points.first() else return []
  total = length(points)
  steps = (total / spacing).round().to_int_clamped()
  if steps == 0 { return [first] }

  gap = total / F64(steps)
  var even: List<Point> = [first], walked = 0.0
  for i in 1..points.size {
    span = points[i - 1].distance(points[i])
    while even.size < steps and F64(even.size) * gap < walked + span {
      even.push(points[i - 1].mix(points[i], (F64(even.size) * gap - walked) / span))
    }

    walked += span
  }

  even.push(points[points.size - 1])
  even
}

pub const shortest_stroke = 20.0

// A tap never gets that far from where it began, however long it trembles there.
pub fn is_tap(stroke: [Point]) -> Bool {
  stroke.all(point => point.distance(stroke[0]) < shortest_stroke)
}

// Takes the shake out of a hand's stroke. One that's nearly straight is pulled taut.
pub fn tidied(stroke: [Point]) -> List<Point> {
  var points = evened(stroke)
  if points.size < 3 { return points }
  if is_nearly_straight(points) { return evened([points[0], points[points.size - 1]]) }

  for _ in 0..6 {
    for i in 1..points.size - 1 {
      points[i] = points[i].mix(points[i - 1].mix(points[i + 1], 0.5), 0.5)
    }
  }

  evened(points)
}

fn is_nearly_straight(points: [Point]) -> Bool {
  chord = points[points.size - 1] - points[0]
  if chord.length() < 0.8 * length(points) { return false }
  sideways = chord.turned_right() / chord.length()
  points.all(point => (point - points[0]).dot(sideways).abs() < 0.025 * chord.length())
}

// A point on a curve that bends toward `bulge`, a `share` of the way along it.
pub fn on_curve(from: Point, bulge: Point, to: Point, share: F64) -> Point {
  from.mix(bulge, share).mix(bulge.mix(to, share), share)
}

pub fn curve(from: Point, bulge: Point, to: Point) -> List<Point> {
  List.filled_by(33, i => on_curve(from, bulge, to, F64(i) / 32.0))
}
