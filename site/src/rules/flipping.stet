// What a flip has to do, written apart from the code that does it.
import ./coil { Grip }
import ./garden { Garden }
import ./point { Point }
import ./stem { Bunch, Leaf, Node, Stem, Tip }
import ./sweep { Sweep }

// Whether `now` has just the wires and stems of `was`, each on the other side, as is the sun.
pub spec fn is_flip_of(was: Garden, now: Garden) -> Bool {
  identical(now, Garden { ..was, wires: now.wires, vines: now.vines, sun: now.sun })
    and now.sun == -was.sun
    and now.wires.size == was.wires.size
    and now.vines.stems.size == was.vines.stems.size
    and (every index, wire in was.wires { lie_opposite(wire.beads, now.wires[index].beads) })
    and every index, stem in was.vines.stems { stems_match(stem, now.vines.stems[index]) }
}

spec fn is_opposite(was: Point, now: Point) -> Bool { identical(now, Point(1200.0 - was.x, was.y)) }

spec fn lie_opposite(was: [Point], now: [Point]) -> Bool {
  now.size == was.size and every i, at in was { is_opposite(at, now[i]) }
}

spec fn stems_match(was: Stem, now: Stem) -> Bool {
  identical(now, Stem { ..was, nodes: now.nodes, tip: now.tip })
    and now.point_count() == was.point_count()
    and tips_match(was.tip, now.tip)
    and now.nodes.size == was.nodes.size
    and every i, node in was.nodes { nodes_match(node, now.nodes[i]) }
}

// A tip goes on with what it was doing, so nothing wakes.
spec fn tips_match(was: Tip, now: Tip) -> Bool {
  match was {
    :searching(search) => now is :searching(next)
      and next.stretch == search.stretch
      and next.dozes_at == search.dozes_at
      and sweeps_match(search.sweep, next.sweep)
    :dozing(sweep) => now is :dozing(next) and sweeps_match(sweep, next)
    else => identical(now, was)
  }
}

spec fn sweeps_match(was: Sweep, now: Sweep) -> Bool {
  now.age == was.age and grips_match(was.leaving, now.leaving)
}

spec fn nodes_match(was: Node, now: Node) -> Bool {
  is_opposite(was.at, now.at)
    and grips_match(was.grip, now.grip)
    and bunches_match(was.bunch, now.bunch)
    and now.leaves.size == was.leaves.size
    and every i, leaf in was.leaves { leaves_match(leaf, now.leaves[i]) }
}

// A vine holds the same bead, from the other side. Changing front for back too keeps its screw.
spec fn grips_match(was: Grip?, now: Grip?) -> Bool {
  grip = was else return now is none
  now is some(next)
    and next == Grip { ..grip, hour: next.hour }
    and next.rightward() == -grip.rightward()
    and next.is_in_front() != grip.is_in_front()
}

spec fn leaves_match(was: Leaf, now: Leaf) -> Bool {
  identical(now, Leaf { ..was, first_angle: now.first_angle, angle: now.angle })
}

spec fn bunches_match(was: Bunch?, now: Bunch?) -> Bool {
  bunch = was else return now is none
  now is some(next)
    and identical(next, Bunch { ..bunch, at: next.at })
    and is_opposite(bunch.at, next.at)
}

// A flip treats each place and each grip by itself, so these are what a second one puts back.
pub proof fn places_flip_back(was: Point, flipped: Point, back: Point) {
  require was.x.abs() <= 1e6 and is_opposite(was, flipped) and is_opposite(flipped, back)
  claim (back.x - was.x).abs() <= 1e-6 and identical(back.y, was.y)
}

pub proof fn grips_flip_back(was: Grip?, flipped: Grip?, back: Grip?) {
  require grips_match(was, flipped) and grips_match(flipped, back)
  claim back == was
}
