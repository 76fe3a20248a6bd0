import ./frames { Frame }
import ./shears
import ./tally { Tally }

fn upright(x: F64) -> List<Point> { [Point(x, 600.0), Point(x, 250.0)] }

fn shoot_at(x: F64) -> List<Point> { [Point(x, 700.0), Point(x, 665.0)] }

fn grown(wires: [List<Point>], shoots: [List<Point>]) -> Garden {
  var garden = Garden {}
  for wire in wires { garden.add_wire(wire) }
  for shoot in shoots { garden.plant(shoot) }
  garden.finish_growing()
  garden
}

// The wires that a stem has held, in order.
fn wires_held(stem: Stem) -> List<Int> {
  var held = List<Int>()
  for node in stem.nodes {
    if node.grip is some(grip) and held.last() != Int(grip.wire) { held.push(grip.wire) }
  }

  held
}

test "a shoot finds a wire to either side, and winds to its top" {
  offset = each(-35.0, 0.0, 35.0)
  stem = grown([upright(400.0 + offset)], [shoot_at(400.0)]).vines.stems[0]
  expect wires_held(stem) == [0]
  expect stem.nodes.any(node => node.grip?.bead == 100)
}

test "a vine climbs a wire that was drawn from the top down" {
  stem = grown([[Point(420.0, 250.0), Point(420.0, 780.0)]], [shoot_at(400.0)]).vines.stems[0]
  expect stem.nodes.any(node => node.grip?.bead == 0)
}

test "at the end of its wire, a vine goes on to the next" {
  top = [Point(380.0, 250.0), Point(700.0, 250.0)]
  garden = grown([upright(400.0), top], [shoot_at(400.0)])
  expect wires_held(garden.vines.stems[0]) == [0, 1]
}

test "a shoot with nothing in reach waits, and takes a wire that's strung later" {
  var garden = grown([upright(900.0)], [shoot_at(400.0)])
  expect garden.vines.stems[0].tip is :dozing(_) and wires_held(garden.vines.stems[0]) == []
  garden.add_wire(upright(430.0))
  garden.finish_growing()
  expect wires_held(garden.vines.stems[0]) == [1]
}

fn line(x: F64, y: F64, to_x: F64, to_y: F64) -> List<Point> { [Point(x, y), Point(to_x, to_y)] }

fn tapped_at(x: F64, y: F64) -> List<Point> { line(x, y, x, y - 20.0) }

// The nodes of a stem that hold one wire.
fn coil_on(stem: Stem, wire: Size) -> List<Point> {
  stem.nodes.filter(node => node.grip?.wire == wire).map(node => node.at)
}

const level_wire = line(300.0, 500.0, 900.0, 500.0)

test "a shoot that ends on a wire takes it there, and winds along it" {
  y = each(497.0, 498.0, 499.0, 500.0, 503.0)
  coil = coil_on(grown([level_wire], [line(600.0, 600.0, 600.0, y)]).vines.stems[0], 0)
  expect coil.size > 80 and coil[0].distance(Point(600.0, 500.0)) <= 10.0
}

test "a shoot that's drawn right across a wire finds nothing to hold" {
  expect Tally(grown([level_wire], [line(600.0, 600.0, 600.0, 480.0)])).stranded == 1
}

test "a vine goes on from an upright to the crossbar that it ends on" {
  y = each(297.0, 298.0, 300.0, 302.0)
  wires = [line(300.0, 300.0, 900.0, 300.0), line(600.0, 700.0, 600.0, y)]
  stem = grown(wires, [tapped_at(600.0, 780.0)]).vines.stems[0]
  expect wires_held(stem) == [1, 0] and coil_on(stem, 0).size > 80
}

test "every vine of the hop yard takes a top wire" {
  var garden = Frame.hop_yard.planted()
  garden.finish_growing()

  // The top wires are the first two.
  expect garden.vines.stems.count(stem => wires_held(stem).any(wire => wire < 2)) == 8
}

test "a vine takes a wire that only its bud reaches, and stays joined up" {
  garden = grown([line(400.0, 390.0, 700.0, 260.0)], [tapped_at(600.0, 700.0)])
  stem = garden.vines.stems[0]
  expect Tally(garden).stranded == 0 and coil_on(stem, 0).size > 24
  for i in 1..stem.nodes.size {
    expect stem.nodes[i - 1].at.distance(stem.nodes[i].at) < 12.0
  }
}

test "a wire that's beyond the bud is out of reach" {
  expect Tally(grown([line(400.0, 340.0, 700.0, 210.0)], [tapped_at(600.0, 700.0)])).stranded == 1
}

test "a tip that was saved dozing across a wire stays so until there's a new one" {
  var saved = grown([], [tapped_at(600.0, 700.0)])
  saved.wires.push(Wire.along(line(400.0, 390.0, 700.0, 260.0)))
  var garden = json.decode<Garden>(json.encode(saved))
  garden.finish_growing()
  expect garden == saved and Tally(garden).stranded == 1
  garden.add_wire(upright(100.0))
  garden.finish_growing()
  expect wires_held(garden.vines.stems[0]) == [0]
}

test "a spent vine's last curl takes nothing, though it crosses a wire" {
  var garden = grown([upright(400.0), line(300.0, 240.0, 500.0, 240.0)], [])
  garden.plant(shoot_at(400.0), vigor: 0)
  garden.finish_growing()
  stem = garden.vines.stems[0]
  expect wires_held(stem) == [0] and stem.nodes.any(node => node.at.y < 240.0)
}

// Points are kept close together, so that wires cross and shoots meet them.
type Spot = (u8, u8)

fn at(spot: Spot) -> Point { Point(400.0 + F64(spot.0), 300.0 + F64(spot.1)) }

fn tangle(wires: [(Spot, Spot, Spot)], shoots: [(Spot, Spot)]) -> Garden {
  var garden = Garden {}
  for (a, b, c) in wires[..min(wires.size, 5)] { garden.add_wire([at(a), at(b), at(c)]) }
  for (a, b) in shoots[..min(shoots.size, 3)] { garden.plant([at(a), at(b)], vigor: 120) }
  garden
}

// The wires that touch a sweep nearest its root, found by measuring to every bead.
fn wires_touched(stem: Stem, wires: [Wire]) -> List<Int> {
  :searching(search) = stem.tip else return []
  soft = stem.points()[stem.nodes.size - 1..]
  [.., before, end] = soft else panic("a sweeping tip has a feeler")
  bud = [(before.mix(end, 2.0), 6.0), (before.mix(end, 3.0), 7.7)]
  for (point, radius) in soft.map(it => (it, 4.5)) + bud {
    var touched = List<Int>()
    for number, wire in wires {
      for bead, place in wire.beads {
        is_held =
          search.sweep.leaving is some(grip) and grip.wire == number and -4 <= grip.bead - bead <= 4
        if place.distance(point) <= radius and not is_held { touched.push(number) }
      }
    }

    if not touched.is_empty() { return touched }
  }

  []
}

test "in any tangle, a tip takes hold in the very tick that it touches a wire, and growth ends" (
  wires: List<(Spot, Spot, Spot)>,
  shoot: (Spot, Spot),
) {
  var garden = tangle(wires, [shoot])
  while garden.is_growing() {
    was_searching = garden.vines.stems[0].tip is :searching(_)
    touched = wires_touched(garden.vines.stems[0], garden.wires)
    garden.tick()
    stem = garden.vines.stems[0]
    if was_searching { expect (stem.tip is :winding) == not touched.is_empty() }
    if not touched.is_empty() { expect touched.has(wires_held(stem).last() else -1) }
    expect garden.clock < 10_000
  }
}

test "every vine is the same screw, whichever way its wire runs" {
  eighth = each(0..8)
  is_reversed = each(false, true)
  middle = Point(600.0, 400.0)
  along = point.toward(tau * F64(eighth) / 8.0)
  wire: List<Point> = [middle, middle + along * 250.0]
  garden = grown(
    [if is_reversed { wire.reversed() } else { wire }],
    [[middle - along * 40.0, middle - along * 7.0]],
  )

  // This goes by where the nodes are on the sheet, and not by their hours.
  nodes = garden.vines.stems[0].nodes
  var crossings = List<Bool>()
  for i in 1..nodes.size {
    grip = nodes[i].grip else continue
    was_right = (nodes[i - 1].at - middle).dot(along.turned_right()) > 0.0
    is_right = (nodes[i].at - middle).dot(along.turned_right()) > 0.0
    if was_right == is_right or nodes[i - 1].grip is none { continue }
    expect grip.is_in_front() == was_right
    expect crossings.last() != grip.is_in_front()
    crossings.push(grip.is_in_front())
  }

  expect crossings.size == 12
}

test "no two leaves take the same space, and none covers a wire" (
  wires: List<(Spot, Spot, Spot)>,
  shoots: List<(Spot, Spot)>,
  leaf_size: LeafSize,
) {
  var garden = Garden { ..tangle(wires, shoots), leaf_size }
  garden.finish_growing()
  blades = leaves.blades_near(garden.vines.stems, Point(0.0, 0.0), 9999.0)
  for i, blade in blades {
    expect blades[..i].all(
      other => other.middle.distance(blade.middle) >= other.radius + blade.radius
    )
    expect garden.wires.all(
      wire => wire.beads.all(bead => bead.distance(blade.middle) > blade.radius)
    )
  }
}

fn bunches(garden: Garden) -> List<Point> {
  garden.vines.stems.flat_map(stem => stem.nodes.filter_map(node => node.bunch?.at))
}

test "cones form on the sunny side of a hedge, and all of them have light" {
  sun: Sun = each(-70, 70)
  rows = [400.0, 480.0, 560.0]
  var garden = Garden { sun }
  for x in rows {
    garden.add_wire(upright(x))
    garden.plant(shoot_at(x), vigor: 0)
  }

  garden.finish_growing()
  sunny = bunches(garden).count(bunch => (bunch.x - 480.0) * F64(sun) > 0.0)
  expect sunny >= 3 and sunny > 2 * (bunches(garden).size - sunny)
  expect bunches(garden)
    .all(bunch => cones.is_lit(garden.vines.stems, bunch, sun, garden.leaf_size))
}

test "vines that are planted after the first has ripened bear leaves and cones too" {
  var garden = Garden { sun: 0 }
  for x in [150.0, 375.0, 600.0, 825.0, 1050.0] {
    garden.add_wire(upright(x))
    garden.plant(shoot_at(x), vigor: 0)
    garden.finish_growing()
  }

  for stem in garden.vines.stems {
    expect stem.nodes.count(node => not node.leaves.is_empty()) >= 8
    expect stem.nodes.any(node => node.bunch is not none)
  }
}

test "a leaf casts its shade for three and a half of its lengths" {
  (drop, is_lit) = each((50.0, false), (135.0, false), (145.0, true))
  leaf = Leaf { first_angle: point.down, angle: point.down, stalk: 10.0, size: 40.0, born: 0 }
  stem = Stem { nodes: [Node { at: Point(400.0, 300.0), leaves: [leaf] }], tip: :resting }
  expect cones.is_lit([stem], Point(400.0, 300.0 + drop), 0, 40) == is_lit
}

test "leaves keep inside the label's rule, and a tip that finds nothing stays on the sheet" {
  garden = grown([upright(40.0)], [shoot_at(40.0), [Point(600.0, 200.0), Point(600.0, 170.0)]])
  blades = leaves.blades_near(garden.vines.stems, Point(0.0, 0.0), 9999.0)
  expect blades.size >= 10 and blades.all(blade => blade.middle.margin() - blade.radius >= 24.0)
  expect garden.vines.stems[1].points().all(it => it.margin() > 0.0)
}

test "a second vine goes the way that the first has left bare" {
  level: List<Point> = [Point(200.0, 600.0), Point(600.0, 600.0)]
  var garden = grown([level], [])
  for _ in 0..2 {
    garden.plant([Point(400.0, 640.0), Point(400.0, 607.0)], vigor: 0)
    garden.finish_growing()
  }

  ways = garden.vines.stems.map(stem => stem.nodes.filter_map(node => node.grip?.way).first())
  expect ways.has(:forward) and ways.has(:backward)
}

test "a second vine climbs an upright wire too, though it's bare only below" {
  var garden = grown([[Point(450.0, 700.0), Point(450.0, 200.0)]], [])
  for _ in 0..2 {
    garden.plant([Point(420.0, 520.0), Point(425.0, 480.0)])
    garden.finish_growing()
  }

  expect garden.vines.stems[1].nodes.last_where(node => node.grip is not none)?.at.y == 200.0
}

// Degrees from upright.
type Slant = Int where -55 <= it <= 55
type Flicks = List<(Spot, Spot)> where it.size <= 4

test "no vine goes down a steep wire that it has room to climb" (
  slant: Slant,
  is_reversed: Bool,
  flicks: Flicks,
) {
  along = point.toward(point.up + F64(slant).to_radians()) * 250.0
  (top, bottom) = (at((128, 128)) + along, at((128, 128)) - along)
  var garden = grown([if is_reversed { [top, bottom] } else { [bottom, top] }], [])
  for (from, to) in flicks {
    garden.plant([at(from), at(to)], vigor: 0)
    garden.finish_growing()
  }

  for stem in garden.vines.stems {
    [first, .., last] = stem.nodes.filter(node => node.grip is not none) else continue

    // One turn takes 42 units of wire.
    if first.at.distance(top) > 45.0 { expect last.at.distance(top) < 7.0 }
  }
}

test "a garden stops growing when it's full, and its wire runs out" {
  var garden = Garden {}
  zigzag = List.filled_by(30, i => Point(100.0 + F64(i % 2) * 1000.0, 700.0 - F64(i) * 20.0))
  expect garden.has_wire_for(zigzag)
  garden.add_wire(zigzag)
  expect not garden.has_wire_for(zigzag)
  for _ in 0..10 { garden.plant([Point(100.0, 740.0), Point(100.0, 710.0)]) }
  garden.finish_growing()
  expect 14_000 <= garden.vines.stems.sum(stem => stem.nodes.size) <= 14_010
}

// A dozing shoot, on a sheet that a long stump fills.
fn full_sheet() -> Garden {
  var garden = grown([], [shoot_at(400.0)])
  nodes = List.filled(most_nodes, Node { at: Point(900.0, 700.0) })
  garden.vines.add(Stem { nodes, tip: :resting, leafed: most_nodes })
  garden
}

test "on a full sheet, a new wire doesn't make a dozing tip vanish" {
  var garden = full_sheet()
  before = garden.vines.stems[0].points()
  garden.add_wire(upright(100.0))
  garden.tick()
  expect garden.vines.stems[0].points() == before and garden.vines.stems[0].tip is :resting
}

test "on a full sheet, a snip's side shoots can be seen" {
  var garden = full_sheet()
  shears.Job.snip(Place { stem: 0, node: 50 }).carry_out(edit garden)
  garden.tick()
  expect garden.vines.stems[2..].map(stem => stem.points().size) == [2, 2]
}

fn bud_of(stem: Stem) -> [sweep.Probe; 2] {
  sweep.bud_on(stem.nodes[stem.nodes.size - 1].at, stem.feeler())
}

test "a feeler can't skip a wire while its stem is lengthening either, and nor can its bud" {
  var garden = Garden {}
  for eighth in 0..8 {
    middle = Point(600.0, 400.0)
    garden.plant([middle, middle + point.toward(tau * F64(eighth) / 8.0) * 20.0])
  }

  while garden.is_growing() {
    poses = garden.vines.stems.map(stem => stem.feeler())
    buds = garden.vines.stems.map(bud_of)
    garden.tick()
    for index, before in poses {
      after = garden.vines.stems[index].feeler()
      for i, was in before {
        expect (was.distance(after[i]) / 2.0).hypot(path.spacing / 2.0) < 4.5
      }

      for i, was in buds[index] {
        moved = was.at.distance(bud_of(garden.vines.stems[index])[i].at)
        expect (moved / 2.0).hypot(path.spacing / 2.0) < was.radius
      }
    }
  }
}

test "a shoot reaches a wire that's well above it" {
  garden = grown([[Point(200.0, 350.0), Point(600.0, 350.0)]], [shoot_at(400.0)])
  expect wires_held(garden.vines.stems[0]) == [0]
}

test "before it dozes, a tip swings right out to both sides from where its stem ends" {
  stretch = each(0, 6, 22, 90)
  swing = tau * F64(each(0..8)) / 8.0
  var garden = Garden {}
  tip = tips.search(Sweep { heading: point.up, swing }, stretch)
  garden.vines.add(Stem { nodes: [Node { at: Point(600.0, 700.0) }], tip })

  var leans = List<F64>()
  while garden.vines.stems[0].tip is :searching(search) {
    if search.stretch == 0 and search.sweep.feeler_size() == 18 { leans.push(search.sweep.lean()) }
    garden.tick()
  }

  expect leans.any(lean => lean < -0.99) and leans.any(lean => lean > 0.99)
}

type Chore =
  | string(Spot, Spot, Spot)
  | plant(Spot, Spot)
  | snip(Spot)
  | remove(Spot)
  | move_sun(Sun)
  | resize_leaves(LeafSize)
  | flip
  | wait(u8)
  | finish

type Chores = List<Chore> where it.size <= 12

fn Chore.do(self, edit garden: Garden) {
  match self {
    :string(a, b, c) => garden.add_wire(path.tidied([at(a), at(b), at(c)]))
    :plant(a, b) => garden.plant([at(a), at(b)], vigor: 120)
    :snip(spot) => (shears.snip_at(garden, at(spot), 400.0) else return).carry_out(edit garden)
    :remove(spot) => (shears.removal_at(garden, at(spot), 60.0) else return).carry_out(edit garden)
    :move_sun(sun) => garden.move_sun(sun)
    :resize_leaves(size) => garden.resize_leaves(size)
    :flip => garden.flip()
    :wait(ticks) => for _ in 0..ticks { garden.tick() }
    :finish => {
      for _ in 0..10_000 {
        if garden.is_growing() { garden.tick() }
      }

      expect not garden.is_growing()
    }
  }
}

fn young_tangle() -> Garden {
  var garden = tangle(
    [((40, 200), (40, 120), (90, 20)), ((130, 220), (130, 100), (60, 60))],
    [((30, 255), (30, 230))],
  )
  for _ in 0..100 { garden.tick() }
  garden
}

test "whatever is done to a garden, its vines stay whole and on their wires, and it can be saved" (
  chores: Chores,
) {
  set_time_limit(120s)
  var garden = young_tangle()
  for chore in chores + [:finish] {
    chore.do(edit garden)
    for stem in garden.vines.stems { check_stem(stem, garden) }
    expect json.decode<Garden>(json.encode(garden)) == garden
  }
}

fn check_stem(stem: Stem, garden: Garden) {
  // The longest step is across the coil, where a wire doubles back.
  points = stem.points()
  for i in 1..points.size { expect points[i - 1].distance(points[i]) < 18.0 }
  if stem.parent is some(bud) and points.first() is some(foot) {
    expect foot == garden.vines.node(bud).at
  }

  for node in stem.nodes {
    grip = node.grip else continue
    expect garden.wires[grip.wire].beads[grip.bead].distance(node.at) <= 6.4
  }

  // No tip dozes against a wire that it should have taken.
  :dozing(sweep) = stem.tip else return
  expect wires_touched(Stem { ..stem, tip: tips.search(sweep, 0) }, garden.wires) == []
}

// Every wire and every stem, as it's drawn.
fn lines_of(garden: Garden) -> List<List<Point>> {
  garden.wires.map(wire => wire.beads) + garden.vines.stems.map(stem => stem.points())
}

fn expect_opposite(garden: Garden, other: Garden) {
  (lines, others) = (lines_of(garden), lines_of(other))
  expect lines.map(line => line.size) == others.map(line => line.size)
  for i, line in lines {
    expect path.length(line).is_near(path.length(others[i]), 1e-6)
    for n, it in line {
      expect others[i][n].distance(Point(1200.0 - it.x, it.y)) < 1e-6
    }
  }
}

// All that's saved of a garden, so that no field is overlooked. They may differ only by rounding.
fn expect_alike(garden: Garden, other: Garden) {
  (fields, others) = (fields_of(garden), fields_of(other))
  expect fields.size == others.size
  for i, field in fields {
    if field.to_float() is some(number) and others[i].to_float() is some(its_twin) {
      expect number.is_near(its_twin, 1e-9)
    } else {
      expect field == others[i]
    }
  }
}

fn fields_of(garden: Garden) -> List<Text> {
  json.encode(garden).replace(":", ",").replace("}", ",").split(',').list().map(it => Text(it))
}

test "whatever has been done to a garden, a flip loses nothing, and a second puts it all back" (
  chores: Chores,
) {
  set_time_limit(120s)
  var garden = young_tangle()
  for chore in chores { chore.do(edit garden) }
  was = copy garden
  garden.flip()
  expect_opposite(was, garden)
  expect Tally(garden) == Tally(was) and garden.season() == was.season()
  expect garden.sun == -was.sun
  garden.flip()
  expect_alike(was, garden)
}

test "a flipped tip sweeps on as its mirror image would, until it dozes" (ticks: u8, aim: Spot) {
  var garden = Garden {}
  garden.plant([at((128, 128)), at(aim) + Point(0.5, 0.0)])
  for _ in 0..ticks { garden.tick() }
  var flipped = copy garden
  flipped.flip()
  while garden.vines.stems[0].tip is :searching(_) {
    garden.tick()
    flipped.tick()
  }

  expect_opposite(garden, flipped)
  expect flipped.vines.stems[0].tip is :dozing(_)
}

test "a flipped garden's cones still have their light" {
  var garden = Garden { ..young_tangle(), sun: each(-70, -40, 0, 25) }
  garden.finish_growing()
  garden.flip()
  expect not garden.is_growing() and not bunches(garden).is_empty()
  expect bunches(garden)
    .all(bunch => cones.is_lit(garden.vines.stems, bunch, garden.sun, garden.leaf_size))
}

test "a flipped plant has its foot, its stump and its cones in the matching places" {
  var garden = Frame.empty.planted()
  garden.plant([Point(300.0, 750.0), Point(400.0, 400.0)])
  garden.finish_growing()
  (shears.snip_at(garden, Point(360.0, 540.0), 16.0) else panic("missed")).carry_out(edit garden)
  garden.finish_growing()
  garden.flip()
  expect Tally(garden) == Tally { vines: 1, side_shoots: 2, leaves: 15, cones: 4 }
  stump = garden.vines.stems[0].points()
  expect stump[0] == Point(900.0, 750.0)
    and stump[stump.size - 1].distance(Point(841.0, 545.0)) < 1.0

  hung = garden.vines.stems.flat_map(stem => stem.nodes.filter_map(node => node.bunch))
  expect hung.any(bunch => bunch.count == 1 and bunch.at.distance(Point(911.0, 525.0)) < 1.0)
  expect hung.any(bunch => bunch.count == 3 and bunch.at.distance(Point(773.0, 540.0)) < 1.0)
}
