import ./frames { Frame }
import ./helpers { dozing_vine, first_curve, one_vine, upright, wires_held, work }
import ./path
import ./picking { removal_at, snip_at }
import ./point { Point }
import ./stem { Node }
import ./tally { Tally }

test "pulling up a side shoot takes its whole plant, and leaves the wires" {
  var garden = one_vine()
  work(edit garden, snip_at(garden, Point(400.0, 450.0), 15.0))
  garden.finish_growing()
  work(edit garden, removal_at(garden, garden.vines.stems[1].nodes[14].at, 15.0))
  expect garden.vines.stems.all(stem => stem.nodes.is_empty()) and garden.wires == one_vine().wires
}

test "a vine whose wire is taken down will climb a new one" {
  var garden = one_vine()
  work(edit garden, removal_at(garden, Point(403.0, 400.0), 15.0))
  garden.finish_growing()
  expect garden.wires.map(wire => wire.beads.size) == [0, 101]
    and not wires_held(garden.vines.stems[0]).has(0)
  garden.add_wire([Point(380.0, 600.0), Point(300.0, 250.0)])
  garden.finish_growing()
  expect garden.vines.stems[0].nodes.any(
    node => node.grip?.wire == 2 and not node.leaves.is_empty()
  )
}

test "any job, at any moment, takes just what it said it would" (jobs: List<(Bool, u8, u8, u8)>) {
  var garden = one_vine()
  for (is_snip, across, along, ticks) in jobs {
    at = Point(350.0 + F64(across), 300.0 + F64(along))
    job = (if is_snip { snip_at(garden, at, 200.0) } else { removal_at(garden, at, 20.0) })
      else continue
    before = garden.vines
    carry_out(job, edit garden)
    for index, size in job.kept(before) {
      (was, now) = (before.stems[index], garden.vines.stems[index])
      if job is :take_down(_)
          and was.nodes.is_empty()
          and was.parent is some(bud)
          and not garden.vines.has(bud) {
        expect now == Stem { ..was, parent: none }
      } else if size == was.points().size {
        expect now == was
      } else {
        expect now.nodes == (was.nodes + was.feeler().map(soft => Node { at: soft }))[..size]
      }
    }

    for _ in 0..ticks { garden.tick() }
  }
}

test "cones form where a vine that's pulled up had cast its shade" {
  var garden = Garden { sun: -70 }
  for x in [400.0, 480.0] {
    garden.add_wire(upright(x))
    garden.plant([Point(x, 700.0), Point(x, 610.0)], vigor: 0)
  }

  garden.finish_growing()
  shaded = garden.vines.stems[1].nodes.count(node => node.bunch is not none)
  work(edit garden, :pull_up(Place { stem: 0, node: 0 }))
  garden.finish_growing()
  expect garden.vines.stems[1].nodes.count(node => node.bunch is not none) > shaded
}

test "a dozing tip is cut where it's aimed, and keeps its curve, leaves and cones below there" {
  aim = each(Point(450.0, 128.0), Point(465.0, 160.0))
  var garden = dozing_vine()
  before = first_curve(garden)
  work(edit garden, snip_at(garden, aim, 15.0))
  stump = first_curve(garden)
  expect stump[stump.size - 1].distance(aim) <= 6.0 and stump == before[..stump.size]
  expect Tally(garden) == Tally { wires: 1, vines: 1, side_shoots: 2, leaves: 14, cones: 2 }
}

test "a snipped tip doesn't wake for a new wire" {
  var garden = dozing_vine()
  work(edit garden, snip_at(garden, Point(450.0, 128.0), 15.0))
  stump = first_curve(garden)
  garden.add_wire([Point(400.0, 110.0), Point(520.0, 110.0)])
  garden.finish_growing()
  expect first_curve(garden) == stump and not wires_held(garden.vines.stems[0]).has(1)
  expect stump[stump.size - 1].distance(Point(450.0, 128.0)) <= 6.0
}

test "a snip on the wound part cuts at the nearest node" {
  var garden = dozing_vine()
  work(edit garden, snip_at(garden, Point(450.0, 300.0), 15.0))
  expect first_curve(garden) == first_curve(dozing_vine())[..55]
  expect garden.vines.stems.map(stem => stem.parent?.node) == [none, 49, 49]
  expect Tally(garden) == Tally { wires: 1, vines: 1, side_shoots: 2, leaves: 7, cones: 1 }
}

test "a tip that's snipped as it sweeps keeps the bend that it had" {
  var garden = Frame.empty.planted()
  garden.plant([Point(600.0, 700.0), Point(600.0, 680.0)])
  for _ in 0..60 { garden.tick() }
  before = first_curve(garden)
  aim = before[before.size - 7].mix(before[before.size - 6], 1.0 / 3.5)
  work(edit garden, snip_at(garden, aim, 15.0))
  garden.finish_growing()
  stump = first_curve(garden)
  expect 14.0 <= path.length(before) - path.length(stump) <= 26.0
  expect stump == before[..stump.size]
}
