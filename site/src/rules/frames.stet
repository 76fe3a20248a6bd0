// Frames that come ready strung and planted.
import ./garden { Garden, WordsAt }
import ./path { curve }
import ./point { Point, toward }

pub table Frame | label: Str | words_at: WordsAt {
  wreath        | "Wreath"   | :middle
  border        | "Border"   | :middle
  arch          | "Arch"     | :middle
  hop_yard      | "Hop yard" | :bottom
  empty         | "Empty"    | :top
}

// Each frame is the same on both sides, so this is a wire of its left half, and that wire's shoot.
data Climb { wire: List<Point>, shoot: List<Point> = [] }

pub fn Frame.wires(self) -> List<List<Point>> {
  @left_half().flat_map(climb => [climb.wire, mirrored(climb.wire)])
}

pub fn Frame.planted(self) -> Garden {
  claim not result.is_worked

  var garden = Garden { words_at: @words_at, leaf_size: if self == :hop_yard { 36 } else { 42 } }
  for wire in @wires() { garden.add_wire(wire) }

  // Only in the yard do the vines go on from their own strings, along the wire at the top.
  vigor = if self == :hop_yard { 170 } else { 0 }
  for climb in @left_half() {
    if climb.shoot.is_empty() { continue }
    garden.plant(climb.shoot, vigor: vigor)
    garden.plant(mirrored(climb.shoot), vigor: vigor)
  }

  Garden { ..garden, is_worked: false }
}

fn mirrored(points: [Point]) -> List<Point> { points.map(it => it.flipped()) }

// Part of a circle, between two angles in degrees.
fn arc(middle: Point, radius: F64, from: Int, to: Int) -> List<Point> {
  List.filled_by(to - from + 1, i => middle + toward(F64(from + i).to_radians()) * radius)
}

fn line(x: F64, y: F64, to_x: F64, to_y: F64) -> List<Point> { [Point(x, y), Point(to_x, to_y)] }

fn Frame.left_half(self) -> List<Climb> {
  match self {
    :wreath => wreath()
    :border => border()
    :arch => arch()
    :hop_yard => hop_yard()
    :empty => []
  }
}

fn wreath() -> List<Climb> {
  oval = arc(Point(0.0, 0.0), 270.0, 98, 262).map(it => Point(600.0 + 1.4 * it.x, 395.0 + it.y))
  [Climb { wire: oval, shoot: line(660.0, 730.0, 622.0, 702.0) }]
}

fn border() -> List<Climb> {
  bottom = [Point(520.0, 695.0)] + arc(Point(185.0, 615.0), 80.0, 90, 180) + [Point(105.0, 420.0)]
  top = [Point(105.0, 350.0)] + arc(Point(185.0, 185.0), 80.0, 180, 270) + [Point(550.0, 105.0)]
  [
    Climb { wire: bottom, shoot: line(625.0, 728.0, 540.0, 701.0) },
    Climb { wire: top, shoot: line(110.0, 400.0, 106.0, 365.0) },
  ]
}

fn arch() -> List<Climb> {
  inner = [Point(290.0, 660.0)] + arc(Point(600.0, 440.0), 310.0, 180, 262)
  outer =
    [Point(170.0, 660.0)] + curve(Point(170.0, 460.0), Point(170.0, 220.0), Point(340.0, 125.0))
  [
    Climb { wire: inner, shoot: line(255.0, 750.0, 265.0, 715.0) },
    Climb { wire: outer, shoot: line(205.0, 750.0, 195.0, 715.0) },
  ]
}

// Two strings rise from each crown, to a wire that sags between its poles.
fn hop_yard() -> List<Climb> {
  top = curve(Point(90.0, 120.0), Point(345.0, 170.0), Point(600.0, 120.0))
  var climbs: List<Climb> = [Climb { wire: top }]
  for (crown, knot) in [(8, 3), (8, 13), (24, 19), (24, 29)] {
    (x, lean) = (top[crown].x, F64(knot - crown))
    wire = line(x + 5.0 * lean, 520.0, top[knot].x, top[knot].y)
    climbs.push(Climb { wire, shoot: line(x, 595.0, x + 3.0 * lean, 558.0) })
  }

  climbs
}
