// A garden as a whole: when it's full, and after any run of work on it.
import ./helpers { Chores, grown, shoot_at, upright, wires_touched, work, young_tangle }

// A dozing shoot, on a sheet that a long stump fills.
fn full_sheet() -> Garden {
  var garden = grown([], [shoot_at(400.0)])
  nodes = List.filled(most_nodes, Node { at: Point(900.0, 700.0) })
  garden.vines.add(Stem { nodes, tip: :resting, leafed: most_nodes })
  garden
}

fn check_stem(stem: Stem, garden: Garden) {
  // The longest step is across the coil, where a wire doubles back.
  points = stem.points()
  for i in 1..points.size { expect points[i - 1].distance(points[i]) < 18.0 }
  if stem.parent is some(bud) and points.first() is some(foot) {
    expect foot == garden.vines.node(bud).at
  }

  for node in stem.nodes {
    grip = node.grip else continue
    expect garden.wires[grip.wire].beads[grip.bead].distance(node.at) <= 6.4
  }

  // No tip dozes against a wire that it should have taken.
  :dozing(sweep) = stem.tip else return
  expect wires_touched(Stem { ..stem, tip: tips.search(sweep, 0) }, garden.wires) == []
}

test "a garden stops growing when it's full, and its wire runs out" {
  var garden = Garden {}
  zigzag = List.filled_by(30, i => Point(100.0 + F64(i % 2) * 1000.0, 700.0 - F64(i) * 20.0))
  expect garden.has_wire_for(zigzag)
  garden.add_wire(zigzag)
  expect not garden.has_wire_for(zigzag)
  for _ in 0..10 { garden.plant([Point(100.0, 740.0), Point(100.0, 710.0)]) }
  garden.finish_growing()
  expect 14_000 <= garden.vines.stems.sum(stem => stem.nodes.size) <= 14_010
}

test "on a full sheet, a new wire doesn't make a dozing tip vanish" {
  var garden = full_sheet()
  before = garden.vines.stems[0].points()
  garden.add_wire(upright(100.0))
  garden.tick()
  expect garden.vines.stems[0].points() == before and garden.vines.stems[0].tip is :resting
}

test "on a full sheet, a snip's side shoots can be seen" {
  var garden = full_sheet()
  work(edit garden, :snip(Place { stem: 0, node: 50 }))
  garden.tick()
  expect garden.vines.stems[2..].map(stem => stem.points().size) == [2, 2]
}

test "whatever is done to a garden, its vines stay whole and on their wires, and it can be saved" (
  chores: Chores,
) {
  set_time_limit(120s)
  var garden = young_tangle()
  for chore in chores + [:finish] {
    chore.do(edit garden)
    for stem in garden.vines.stems { check_stem(stem, garden) }
    expect json.decode<Garden>(json.encode(garden)) == garden
  }
}
