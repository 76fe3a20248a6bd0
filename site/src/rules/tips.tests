// How a tip sweeps, what it takes hold of, and which way it then goes.
import json
import math { tau }
import ./frames { Frame }
import ./garden { Garden }
import ./helpers {
  Age, Spot, at, grown, line, shoot_at, tangle, tapped_at, upright, wires_held, wires_touched,
}
import ./tally { Tally }

const level_wire = line(300.0, 500.0, 900.0, 500.0)

// Degrees from upright.
type Slant = Int where -55 <= it <= 55

type Flicks = List<(Spot, Spot)> where it.size <= 4

// The nodes of a stem that hold one wire.
fn coil_on(stem: Stem, wire: Size) -> List<Point> {
  stem.nodes.filter(node => node.grip?.wire == wire).map(node => node.at)
}

fn bud_of(stem: Stem) -> [sweep.Probe; 2] {
  sweep.bud_on(stem.nodes[stem.nodes.size - 1].at, stem.feeler())
}

// Sweeping.

test "before it dozes, a tip swings right out to both sides from where its stem ends" {
  stretch = each(0, wire_end_stretch, side_shoot_stretch, planted_stretch)
  swing = tau * F64(each(0..8)) / 8.0
  var garden = Garden {}
  tip = search(Sweep { heading: point.up, swing }, stretch)
  garden.vines.add(Stem { nodes: [Node { at: Point(600.0, 700.0) }], tip })

  var leans = List<F64>()
  while garden.vines.stems[0].tip is :searching(search) {
    if search.stretch == 0 and search.sweep.feeler_size() == 18 { leans.push(search.sweep.lean()) }
    garden.tick()
  }

  expect leans.any(lean => lean < -0.99) and leans.any(lean => lean > 0.99)
}

test "a feeler can't skip a wire while its stem is lengthening either, and nor can its bud" {
  var garden = Garden {}
  for eighth in 0..8 {
    middle = Point(600.0, 400.0)
    garden.plant([middle, middle + point.toward(tau * F64(eighth) / 8.0) * 20.0])
  }

  while garden.is_growing() {
    poses = garden.vines.stems.map(stem => stem.feeler())
    buds = garden.vines.stems.map(bud_of)
    garden.tick()
    for index, before in poses {
      after = garden.vines.stems[index].feeler()
      for i, was in before {
        expect (was.distance(after[i]) / 2.0).hypot(path.spacing / 2.0) < 4.5
      }

      for i, was in buds[index] {
        moved = was.at.distance(bud_of(garden.vines.stems[index])[i].at)
        expect (moved / 2.0).hypot(path.spacing / 2.0) < was.radius
      }
    }
  }
}

test "a stem looks ahead past all that its feeler can touch" (age: Age, heading: u8, swing: u8) {
  root = Point(300.0, 300.0)
  feeler = Sweep { heading: F64(heading), swing: F64(swing), age }.feeler(root)
  expect feeler.all(point => point.distance(root) + touch_distance < look_ahead)
}

test "a shoot with nothing in reach waits, and takes a wire that's strung later" {
  var garden = grown([upright(900.0)], [shoot_at(400.0)])
  expect garden.vines.stems[0].tip is :dozing(_) and wires_held(garden.vines.stems[0]) == []
  garden.add_wire(upright(430.0))
  garden.finish_growing()
  expect wires_held(garden.vines.stems[0]) == [1]
}

test "a tip that was saved dozing across a wire stays so until there's a new one" {
  var saved = grown([], [tapped_at(600.0, 700.0)])
  saved.wires.push(Wire.along(line(400.0, 390.0, 700.0, 260.0)))
  var garden = json.decode<Garden>(json.encode(saved))
  garden.finish_growing()
  expect garden == saved and Tally(garden).stranded == 1
  garden.add_wire(upright(100.0))
  garden.finish_growing()
  expect wires_held(garden.vines.stems[0]) == [0]
}

// Taking hold.

test "a shoot finds a wire to either side, and winds to its top" {
  offset = each(-35.0, 0.0, 35.0)
  stem = grown([upright(400.0 + offset)], [shoot_at(400.0)]).vines.stems[0]
  expect wires_held(stem) == [0]
  expect stem.nodes.any(node => node.grip?.bead == 100)
}

test "a shoot reaches a wire that's well above it" {
  garden = grown([[Point(200.0, 350.0), Point(600.0, 350.0)]], [shoot_at(400.0)])
  expect wires_held(garden.vines.stems[0]) == [0]
}

test "a shoot that ends on a wire takes it there, and winds along it" {
  y = each(497.0, 498.0, 499.0, 500.0, 503.0)
  coil = coil_on(grown([level_wire], [line(600.0, 600.0, 600.0, y)]).vines.stems[0], 0)
  expect coil.size > 80 and coil[0].distance(Point(600.0, 500.0)) <= 10.0
}

test "a shoot that's drawn right across a wire finds nothing to hold" {
  expect Tally(grown([level_wire], [line(600.0, 600.0, 600.0, 480.0)])).stranded == 1
}

test "a vine takes a wire that only its bud reaches, and stays joined up" {
  garden = grown([line(400.0, 390.0, 700.0, 260.0)], [tapped_at(600.0, 700.0)])
  stem = garden.vines.stems[0]
  expect Tally(garden).stranded == 0 and coil_on(stem, 0).size > 24
  for i in 1..stem.nodes.size {
    expect stem.nodes[i - 1].at.distance(stem.nodes[i].at) < 12.0
  }
}

test "a wire that's beyond the bud is out of reach" {
  expect Tally(grown([line(400.0, 340.0, 700.0, 210.0)], [tapped_at(600.0, 700.0)])).stranded == 1
}

test "in any tangle, a tip takes hold in the very tick that it touches a wire, and growth ends" (
  wires: List<(Spot, Spot, Spot)>,
  shoot: (Spot, Spot),
) {
  var garden = tangle(wires, [shoot])
  while garden.is_growing() {
    was_searching = garden.vines.stems[0].tip is :searching(_)
    touched = wires_touched(garden.vines.stems[0], garden.wires)
    garden.tick()
    stem = garden.vines.stems[0]
    if was_searching { expect (stem.tip is :winding) == not touched.is_empty() }
    if not touched.is_empty() { expect touched.has(wires_held(stem).last() else -1) }
    expect garden.clock < 10_000
  }
}

// Which way a vine goes.

test "a vine climbs a wire that was drawn from the top down" {
  stem = grown([[Point(420.0, 250.0), Point(420.0, 780.0)]], [shoot_at(400.0)]).vines.stems[0]
  expect stem.nodes.any(node => node.grip?.bead == 0)
}

test "a second vine goes the way that the first has left bare" {
  level: List<Point> = [Point(200.0, 600.0), Point(600.0, 600.0)]
  var garden = grown([level], [])
  for _ in 0..2 {
    garden.plant([Point(400.0, 640.0), Point(400.0, 607.0)], vigor: 0)
    garden.finish_growing()
  }

  ways = garden.vines.stems.map(stem => stem.nodes.filter_map(node => node.grip?.way).first())
  expect ways.has(:forward) and ways.has(:backward)
}

test "a second vine climbs an upright wire too, though it's bare only below" {
  var garden = grown([[Point(450.0, 700.0), Point(450.0, 200.0)]], [])
  for _ in 0..2 {
    garden.plant([Point(420.0, 520.0), Point(425.0, 480.0)])
    garden.finish_growing()
  }

  expect garden.vines.stems[1].nodes.last_where(node => node.grip is not none)?.at.y == 200.0
}

test "no vine goes down a steep wire that it has room to climb" (
  slant: Slant,
  is_reversed: Bool,
  flicks: Flicks,
) {
  along = point.toward(point.up + F64(slant).to_radians()) * 250.0
  (top, bottom) = (at((128, 128)) + along, at((128, 128)) - along)
  var garden = grown([if is_reversed { [top, bottom] } else { [bottom, top] }], [])
  for (from, to) in flicks {
    garden.plant([at(from), at(to)], vigor: 0)
    garden.finish_growing()
  }

  for stem in garden.vines.stems {
    [first, .., last] = stem.nodes.filter(node => node.grip is not none) else continue

    // One turn takes 42 units of wire.
    if first.at.distance(top) > 45.0 { expect last.at.distance(top) < 7.0 }
  }
}

// At the end of a wire.

test "at the end of its wire, a vine goes on to the next" {
  top = [Point(380.0, 250.0), Point(700.0, 250.0)]
  garden = grown([upright(400.0), top], [shoot_at(400.0)])
  expect wires_held(garden.vines.stems[0]) == [0, 1]
}

test "a vine goes on from an upright to the crossbar that it ends on" {
  y = each(297.0, 298.0, 300.0, 302.0)
  wires = [line(300.0, 300.0, 900.0, 300.0), line(600.0, 700.0, 600.0, y)]
  stem = grown(wires, [tapped_at(600.0, 780.0)]).vines.stems[0]
  expect wires_held(stem) == [1, 0] and coil_on(stem, 0).size > 80
}

test "every vine of the hop yard takes a top wire" {
  var garden = Frame.hop_yard.planted()
  garden.finish_growing()

  // The top wires are the first two.
  expect garden.vines.stems.count(stem => wires_held(stem).any(wire => wire < 2)) == 8
}

test "a spent vine's last curl takes nothing, though it crosses a wire" {
  var garden = grown([upright(400.0), line(300.0, 240.0, 500.0, 240.0)], [])
  garden.plant(shoot_at(400.0), vigor: 0)
  garden.finish_growing()
  stem = garden.vines.stems[0]
  expect wires_held(stem) == [0] and stem.nodes.any(node => node.at.y < 240.0)
}
