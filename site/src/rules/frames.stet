// Frames that come ready strung and planted.
import ./garden { Garden, WordsAt }
import ./leaves { LeafSize }
import ./path { curve }
import ./point { Point, toward }

// With no `vigor`, a vine stops at the end of its own wire. The hop yard's have enough to go on
// from their strings, along the wire at the top.
pub table Frame | label: Str | words_at: WordsAt | leaf_size: LeafSize | vigor: Size {
  wreath        | "Wreath"   | :middle           | 42                  | 0
  border        | "Border"   | :middle           | 42                  | 0
  arch          | "Arch"     | :middle           | 42                  | 0
  hop_yard      | "Hop yard" | :bottom           | 36                  | 170
  empty         | "Empty"    | :top              | 42                  | 0
}

// Each frame is the same on both sides, so this is a wire of its left half, and that wire's shoot.
data Climb { wire: List<Point>, shoot: List<Point> = [] }

pub fn Frame.wires(self) -> List<List<Point>> {
  @left_half().flat_map(climb => [climb.wire, mirrored(climb.wire)])
}

pub fn Frame.planted(self) -> Garden {
  claim not result.is_worked

  var garden = Garden { words_at: @words_at, leaf_size: @leaf_size }
  for wire in @wires() { garden.add_wire(wire) }
  for climb in @left_half() {
    if climb.shoot.is_empty() { continue }
    garden.plant(climb.shoot, vigor: @vigor)
    garden.plant(mirrored(climb.shoot), vigor: @vigor)
  }

  Garden { ..garden, is_worked: false }
}

fn mirrored(points: [Point]) -> List<Point> { points.map(it => it.flipped()) }

// Part of a circle, between two angles in degrees.
fn arc(middle: Point, radius: F64, from: Int, to: Int) -> List<Point> {
  List.filled_by(to - from + 1, i => middle + toward(F64(from + i).to_radians()) * radius)
}

fn line(x: F64, y: F64, to_x: F64, to_y: F64) -> List<Point> { [Point(x, y), Point(to_x, to_y)] }

fn Frame.left_half(self) -> List<Climb> {
  match self {
    :wreath => wreath()
    :border => border()
    :arch => arch()
    :hop_yard => hop_yard()
    :empty => []
  }
}

fn wreath() -> List<Climb> {
  oval = arc(Point(0.0, 0.0), 270.0, 98, 262).map(it => Point(600.0 + 1.4 * it.x, 395.0 + it.y))
  [Climb { wire: oval, shoot: line(660.0, 730.0, 622.0, 702.0) }]
}

fn border() -> List<Climb> {
  bottom = [Point(520.0, 695.0)] + arc(Point(185.0, 615.0), 80.0, 90, 180) + [Point(105.0, 420.0)]
  top = [Point(105.0, 350.0)] + arc(Point(185.0, 185.0), 80.0, 180, 270) + [Point(550.0, 105.0)]
  [
    Climb { wire: bottom, shoot: line(625.0, 728.0, 540.0, 701.0) },
    Climb { wire: top, shoot: line(110.0, 400.0, 106.0, 365.0) },
  ]
}

fn arch() -> List<Climb> {
  inner = [Point(290.0, 660.0)] + arc(Point(600.0, 440.0), 310.0, 180, 262)
  outer =
    [Point(170.0, 660.0)] + curve(Point(170.0, 460.0), Point(170.0, 220.0), Point(340.0, 125.0))
  [
    Climb { wire: inner, shoot: line(255.0, 750.0, 265.0, 715.0) },
    Climb { wire: outer, shoot: line(205.0, 750.0, 195.0, 715.0) },
  ]
}

// A crown is where a hop comes out of the ground. These count the points of the yard's top wire,
// from 0 at one pole to 32 at the other: the two that have a crown beneath them, and how far to
// each side of those the strings are tied.
const crown_points = [8, 24]
const points_to_knot = 5

// Two strings rise from each crown in a V, to a wire that sags between its poles.
fn hop_yard() -> List<Climb> {
  top = curve(Point(90.0, 120.0), Point(345.0, 170.0), Point(600.0, 120.0))
  var climbs: List<Climb> = [Climb { wire: top }]
  for crown in crown_points {
    for side in [-1, 1] {
      (x, knot) = (top[crown].x, top[crown + side * points_to_knot])
      climbs.push(Climb {
        wire: line(x + 25.0 * F64(side), 520.0, knot.x, knot.y),
        shoot: line(x, 595.0, x + 15.0 * F64(side), 558.0),
      })
    }
  }

  climbs
}
