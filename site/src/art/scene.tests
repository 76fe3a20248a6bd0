import ../rules/frames { Frame }
import ../rules/helpers { one_vine, work }
import ../rules/path
import ../rules/picking
import ../rules/stem { Node, Place }
import ../rules/sweep { Sweep }
import ../rules/tips
import ./figures

fn expect_right_screw(garden: Garden, middle: Point, along: Point) {
  // This goes by the marks alone: how far along the wire each crossing is, and which way it goes.
  var crossings = List<(F64, Bool)>(), is_over_wire = false
  for mark in whole(garden) {
    is_over_wire = is_over_wire or mark is :strand(strand) and strand.ink == :twine
    for line in bines([mark]) {
      for i in 1..line.size {
        was_right = (line[i - 1] - middle).dot(along.turned_right()) > 0.0
        is_right = (line[i] - middle).dot(along.turned_right()) > 0.0
        distance = (line[i] - middle).dot(along)
        if was_right == is_right or distance < 2.0 { continue }
        expect is_over_wire == was_right
        crossings.push((distance, is_over_wire))
      }
    }
  }

  crossings.sort_by(it => it.0)
  expect crossings.size == 12
  for i in 1..crossings.size { expect crossings[i].1 != crossings[i - 1].1 }
}

// The lines of the stems in a picture. Stalks are thinner, or have no outline.
fn bines(marks: [Mark]) -> List<List<Point>> {
  marks.filter_map(mark => {
    :strand(strand) = mark else return none
    if strand.ink != :twine and strand.is_outlined and strand.width > 1.0 {
      strand.points
    } else {
      none
    }
  })
}

fn bine_length(marks: [Mark]) -> F64 { bines(marks).sum(line => path.length(line)) }

// Points round the edge of a stamp whose figure is made of cubic curves.
fn edge_of(stamp: Stamp) -> List<Point> {
  along = toward(stamp.angle) * (stamp.size / figures.length)
  var edge = List<Point>()
  for part in figures.parts_of(stamp.figure) {
    words = part.path.replace("M", "").replace("C", " ").replace("Z", "")
    numbers = words.split(' ').list().map(it => it.to_float() else panic("{it} isn't a number"))
    points = numbers.chunks(2).map(it => stamp.at + along * it[0] + along.turned_right() * it[1])
    for first in 0..points.size - 1 by 3 {
      [a, b, c, d] = points[first..first + 4] else panic("a curve has four points")
      for share in List.filled_by(10, i => F64(i) / 10.0) {
        edge.push(path.on_curve(a, b, c, share).mix(path.on_curve(b, c, d, share), share))
      }
    }
  }

  edge
}

fn passes_through(line: [Point], at: Point) -> Bool {
  any i in 1..line.size {
    line[i - 1].distance(at) + at.distance(line[i]) < line[i - 1].distance(line[i]) + 1e-9
  }
}

fn leaves_and_cones(marks: [Mark]) -> List<Mark> {
  marks.filter(mark => mark is :stamp(stamp) and stamp.figure is :leaf(_, _) | :cone)
}

// After some growth, a tap on a stem, `back` quarters of a step from its end. With no `ticks`, the
// garden is left to finish growing.
data Tap { ticks: u8?, stem: u8, back: u8 }
type Taps = List<Tap> where 1 <= it.size <= 5

fn check_snip(edit garden: Garden, aim: Point) {
  some(:snip(cut)) = picking.snip_at(garden, aim, 16.0) else panic("a tap on a stem missed it")
  expect garden.vines.point(cut).distance(aim) <= 6.0

  (before, going, stems) = (whole(garden), taken_by(:snip(cut), garden), garden.vines.stems.size)

  // What goes begins with the step that leads to the cut.
  expect bines(going).any(line => line[..2].has(garden.vines.point(cut)))
  work(edit garden, :snip(cut))
  after = whole(garden)

  // A new side shoot is one step long.
  sprouted = F64(garden.vines.stems.size - stems) * path.spacing
  expect bine_length(after + going).is_near(bine_length(before) + sprouted, 1e-6)
  parts = bines(after + going)
  expect bines(before).all(line => line.all(at => parts.any(part => passes_through(part, at))))

  (had, has) = (leaves_and_cones(before), leaves_and_cones(after + going))
  expect had.size == has.size and had.all(mark => has.has(mark))
}

fn wires_in(marks: [Mark]) -> List<List<Point>> {
  marks.filter_map(mark => if mark is :strand(strand) and strand.ink == :twine {
    strand.points
  } else {
    none
  })
}

// The hop yard, in which a snipped vine has side shoots, and vines go on from wire to wire.
fn snipped_yard() -> Garden {
  var garden = Frame.hop_yard.planted()
  for _ in 0..200 { garden.tick() }
  work(edit garden, :snip(Place { stem: 0, node: 55 }))
  garden.finish_growing()
  garden
}

fn stamps(garden: Garden) -> List<Stamp> {
  whole(garden).filter_map(mark => if mark is :stamp(stamp) { stamp } else { none })
}

// Leaves and cones hang on these.
fn stalks(garden: Garden) -> List<Point> {
  whole(garden).flat_map(mark => {
    :strand(strand) = mark else return []
    if strand.is_outlined and strand.width > 1.0 { [] } else { strand.points }
  })
}

test "strands that cross to the left are drawn over the wire, and those that cross back under it" {
  var is_over_wire = false, over = 0, under = 0
  for mark in whole(one_vine()) {
    :strand(strand) = mark else continue
    is_over_wire = is_over_wire or strand.ink == :twine

    // The stalks of leaves and cones cross the wire too, but have only three points.
    [first, _, _, .., last] = strand.points else continue
    crosses = (first.x - 400.0) * (last.x - 400.0) < -25.0 and 250.0 < last.y < 590.0
    if not crosses { continue }
    expect is_over_wire == (last.x < first.x)
    if is_over_wire { over += 1 } else { under += 1 }
  }

  // The wire is 350 long, and one turn takes 42. The last pass behind ends above the wire.
  expect (over, under) == (8, 7)
}

test "whichever way a wire runs, each turn of its vine is painted over it and then under it" (
  degrees: u16,
  is_reversed: Bool,
) {
  (middle, along) = (Point(600.0, 400.0), toward(F64(degrees).to_radians()))
  wire: List<Point> = [middle, middle + along * 250.0]
  var garden = Garden {}
  garden.add_wire(if is_reversed { wire.reversed() } else { wire })
  garden.plant([middle - along * 40.0, middle - along * 7.0], vigor: 0)
  while garden.vines.stems[0].tip is :searching(_) | :winding { garden.tick() }
  expect_right_screw(garden, middle, along)
}

test "a vine that's flipped, before, while or after it winds, is painted as the same screw" (
  degrees: u16,
  is_reversed: Bool,
  ticks: u8,
) {
  (middle, along) = (Point(500.0, 400.0), toward(F64(degrees).to_radians()))
  wire: List<Point> = [middle, middle + along * 250.0]
  var garden = Garden {}
  garden.add_wire(if is_reversed { wire.reversed() } else { wire })
  garden.plant([middle - along * 40.0, middle - along * 7.0], vigor: 0)
  for _ in 0..ticks {
    if garden.vines.stems[0].tip is :searching(_) | :winding { garden.tick() }
  }

  garden.flip()
  while garden.vines.stems[0].tip is :searching(_) | :winding { garden.tick() }
  expect_right_screw(garden, Point(700.0, 400.0), Point(-along.x, along.y))
}

test "every leaf and every cone is drawn once" {
  garden = one_vine()
  nodes = garden.vines.stems[0].nodes
  marks = whole(garden)
  leaves = marks.count(mark => mark is :stamp(stamp) and stamp.figure is :leaf(_, _))
  cones = marks.count(mark => mark is :stamp(stamp) and stamp.figure is :cone)
  expect leaves > 0 and leaves == nodes.sum(node => node.leaves.size)
  expect cones > 0 and cones == nodes.sum(node => Int(node.bunch?.count else return 0))
}

test "in any pose, a tip takes a wire that its picture touches on any side, and none that's clear" {
  // From the wire's middle. With the two outlines, they meet at 2.7.
  (gap, is_taken) = each((2.7, true), (5.0, false))
  for age in 0..130 by 3 {
    var bare = Garden {}
    tip = tips.search(Sweep { heading: 1.0, swing: 0.0, age }, 0)
    bare.vines.add(Stem { nodes: [Node { at: Point(600.0, 400.0) }], tip })
    painted = bines(whole(bare)).flat_map(line => line) + stamps(bare).flat_map(edge_of)
    for degrees in 0..360 by 10 {
      outward = toward(F64(degrees).to_radians())
      furthest = painted.max_by(it => it.dot(outward)) else panic("nothing was painted")
      (middle, aside) = (furthest + outward * gap, outward.turned_right())

      // The wire has a bead at that place, and then one on either side of it.
      for length in [70.0, 73.5] {
        var garden = copy bare
        garden.add_wire([middle - aside * (length / 2.0), middle + aside * (length / 2.0)])
        garden.tick()
        expect (garden.vines.stems[0].tip is :winding) == is_taken
      }
    }
  }
}

test "any snip cuts where it's aimed, and parts the picture into its preview and what stays" (
  shoot_aside: u8,
  taps: Taps,
) {
  var garden = Garden {}
  for x in [400.0, 480.0] { garden.add_wire([Point(x, 500.0), Point(x, 380.0)]) }
  foot = Point(400.0 + F64(shoot_aside), 560.0)
  garden.plant([foot, foot - Point(0.0, 20.0)])

  for tap in taps {
    if tap.ticks is some(ticks) {
      for _ in 0..ticks { garden.tick() }
    } else {
      garden.finish_growing()
    }

    lines = garden.vines.stems.map(stem => stem.points()).filter(line => line.size > 1)
    if lines.is_empty() { return }
    line = lines[Int(tap.stem) % lines.size].reversed()
    step = Int(tap.back) / 4 % (line.size - 1)
    check_snip(edit garden, line[step].mix(line[step + 1], F64(tap.back % 4) / 4.0))
  }
}

test "Remove parts the picture into its preview and what stays" {
  job = each(Job.take_down(each(0..10)), :pull_up(Place { stem: each(0..8), node: 0 }))
  yard = snipped_yard()
  (before, going) = (whole(yard), taken_by(job, yard))
  var garden = copy yard
  work(edit garden, job)
  after = whole(garden)

  expect wires_in(going).size == (if job is :take_down(_) { 1 } else { 0 })
  expect wires_in(after + going).size == 10
  expect yard.wires.all(wire => wires_in(after + going).has(wire.beads))

  // A stump that has lost its wire puts out a feeler, which is one step long.
  sprouted = F64(garden.vines.stems.count(stem => stem.tip is :searching(_))) * path.spacing
  expect bine_length(going) > 0.0
  expect bine_length(after + going).is_near(bine_length(before) + sprouted, 1e-6)
  (had, has) = (leaves_and_cones(before), leaves_and_cones(after + going))
  expect had.size == has.size and had.all(mark => has.has(mark))
}

test "at any age, a flip draws each leaf, cone and bud opposite, with its size and its color" {
  var garden = Frame.hop_yard.planted()
  while garden.is_growing() {
    for _ in 0..45 { garden.tick() }
    var flipped = copy garden
    flipped.flip()
    (before, after) = (stamps(garden), stamps(flipped))
    expect before.map(it => (it.figure, it.size)) == after.map(it => (it.figure, it.size))
    for i, was in before {
      expect after[i].at.distance(Point(1200.0 - was.at.x, was.at.y)) < 1e-6
      if was.figure is :peg { continue }
      expect toward(after[i].angle).distance(Point(-was.angle.cos(), was.angle.sin())) < 1e-6
    }

    (had, has) = (stalks(garden), stalks(flipped))
    expect had.size == has.size
    for i, was in had { expect has[i].distance(Point(1200.0 - was.x, was.y)) < 1e-6 }
  }

  expect stamps(garden).any(it => it.figure is :cone)
}
