// Helpers that the tests of the rules and of the art share.
import ./cones { Sun }
import ./frames { Frame }
import ./garden { Garden }
import ./jobs { Job }
import ./leaves { LeafSize }
import ./path
import ./picking
import ./point { Point }
import ./shears
import ./stem { Bunch, Stem }
import ./wire { Wire }

// Gardens that are laid out by hand.

pub fn line(x: F64, y: F64, to_x: F64, to_y: F64) -> List<Point> {
  [Point(x, y), Point(to_x, to_y)]
}

pub fn upright(x: F64) -> List<Point> { [Point(x, 600.0), Point(x, 250.0)] }

pub fn shoot_at(x: F64) -> List<Point> { [Point(x, 700.0), Point(x, 665.0)] }

pub fn tapped_at(x: F64, y: F64) -> List<Point> { line(x, y, x, y - 20.0) }

pub fn grown(wires: [List<Point>], shoots: [List<Point>]) -> Garden {
  var garden = Garden {}
  for wire in wires { garden.add_wire(wire) }
  for shoot in shoots { garden.plant(shoot) }
  garden.finish_growing()
  garden
}

// Two wires, 110 apart, with a vine on the left one.
pub fn one_vine() -> Garden {
  var garden = Garden {}
  for x in [400.0, 510.0] { garden.add_wire(upright(x)) }
  garden.plant(line(400.0, 700.0, 400.0, 630.0), vigor: 0)
  garden.finish_growing()
  garden
}

// A vine that has outgrown its wire. Its feeler curves from (462, 180) to (446, 124).
pub fn dozing_vine() -> Garden {
  var garden = Frame.empty.planted()
  garden.add_wire([Point(450.0, 700.0), Point(450.0, 200.0)])
  garden.plant([Point(423.0, 483.0), Point(428.0, 443.0)])
  garden.finish_growing()
  garden
}

pub fn work(edit garden: Garden, job: Job?) {
  shears.carry_out(job else panic("there's nothing there"), edit garden)
}

// Gardens that are generated.

// Points are kept close together, so that wires cross and shoots meet them.
pub type Spot = (u8, u8)

pub fn at(spot: Spot) -> Point { Point(400.0 + F64(spot.0), 300.0 + F64(spot.1)) }

pub fn tangle(wires: [(Spot, Spot, Spot)], shoots: [(Spot, Spot)]) -> Garden {
  var garden = Garden {}
  for (a, b, c) in wires[..min(wires.size, 5)] { garden.add_wire([at(a), at(b), at(c)]) }
  for (a, b) in shoots[..min(shoots.size, 3)] { garden.plant([at(a), at(b)], vigor: 120) }
  garden
}

pub fn young_tangle() -> Garden {
  var garden = tangle(
    [((40, 200), (40, 120), (90, 20)), ((130, 220), (130, 100), (60, 60))],
    [((30, 255), (30, 230))],
  )
  for _ in 0..100 { garden.tick() }
  garden
}

// A sweep's age, in ticks.
pub type Age = Int where 0 <= it <= 400

// All that can happen to a garden.
pub type Chore =
  | string(Spot, Spot, Spot)
  | plant(Spot, Spot)
  | snip(Spot)
  | remove(Spot)
  | move_sun(Sun)
  | resize_leaves(LeafSize)
  | flip
  | wait(u8)
  | finish

pub type Chores = List<Chore> where it.size <= 12

pub fn Chore.do(self, edit garden: Garden) {
  match self {
    :string(a, b, c) => garden.add_wire(path.tidied([at(a), at(b), at(c)]))
    :plant(a, b) => garden.plant([at(a), at(b)], vigor: 120)
    :snip(spot) => work(edit garden, picking.snip_at(garden, at(spot), 400.0) else return)
    :remove(spot) => work(edit garden, picking.removal_at(garden, at(spot), 60.0) else return)
    :move_sun(sun) => garden.move_sun(sun)
    :resize_leaves(size) => garden.resize_leaves(size)
    :flip => garden.flip()
    :wait(ticks) => for _ in 0..ticks { garden.tick() }
    :finish => {
      for _ in 0..10_000 {
        if garden.is_growing() { garden.tick() }
      }

      expect not garden.is_growing()
    }
  }
}

// Reading a garden.

// The wires that a stem has held, in order.
pub fn wires_held(stem: Stem) -> List<Int> {
  var held = List<Int>()
  for node in stem.nodes {
    if node.grip is some(grip) and held.last() != Int(grip.wire) { held.push(grip.wire) }
  }

  held
}

// All that the first stem is drawn through.
pub fn first_curve(garden: Garden) -> List<Point> { garden.vines.stems[0].points() }

pub fn bunches(garden: Garden) -> List<Bunch> {
  garden.vines.stems.flat_map(stem => stem.nodes.filter_map(node => node.bunch))
}

// A slow model of the wires that touch a sweep nearest its root. It measures to every bead, and has
// its own numbers, so that a slip in the code's can't hide.
pub fn wires_touched(stem: Stem, wires: [Wire]) -> List<Int> {
  :searching(search) = stem.tip else return []
  soft = stem.points()[stem.nodes.size - 1..]
  [.., before, end] = soft else panic("a sweeping tip has a feeler")
  bud = [(before.mix(end, 2.0), 6.0), (before.mix(end, 3.0), 7.7)]
  for (point, radius) in soft.map(it => (it, 4.5)) + bud {
    var touched = List<Int>()
    for number, wire in wires {
      for bead, place in wire.beads {
        is_held =
          search.sweep.leaving is some(grip) and grip.wire == number and -4 <= grip.bead - bead <= 4
        if place.distance(point) <= radius and not is_held { touched.push(number) }
      }
    }

    if not touched.is_empty() { return touched }
  }

  []
}
