import ./helpers { Age }

const root = Point(300.0, 300.0)

// An upright wire, from below the root to above it.
fn wire_at(x: F64) -> Wire { Wire.along([Point(x, 400.0), Point(x, 100.0)]) }

test "all that a sweep can touch is within its reach" (age: Age, heading: u8, swing: u8) {
  sweep = Sweep { heading: F64(heading), swing: F64(swing), age }
  expect sweep.probes(root).all(probe => probe.at.distance(root) + probe.radius < reach)
}

test "a feeler can't swing past a wire without touching it" (age: Age) {
  before = Sweep { heading: 0.0, swing: 0.0, age }.feeler(root)
  after = Sweep { heading: 0.0, swing: 0.0, age: age + 1 }.feeler(root)

  // At worst a wire is halfway between the poses, and the point is halfway between two beads.
  for i, point in before {
    expect (point.distance(after[i]) / 2.0).hypot(spacing / 2.0) < touch_distance
  }
}

test "a feeler that lies across two wires takes the one nearer its root" {
  feeler = path.evened([root, Point(360.0, 300.0)]).map(at => Probe { at, radius: touch_distance })
  far_first = supports_near([wire_at(350.0), wire_at(320.0)], root, none)
  near_first = supports_near([wire_at(320.0), wire_at(350.0)], root, none)
  expect first_touch(feeler, far_first)?.support.wire == 1
  expect first_touch(feeler, near_first)?.support.wire == 0
  expect first_touch(feeler, supports_near([wire_at(366.0)], root, none)) is none
}

test "only the stretch that a stem is holding is left out of its supports" {
  wires = [wire_at(300.0), wire_at(301.0)]
  held = Grip { wire: 0, bead: 29, way: :forward, hour: 0 }
  left = supports_near(wires, root, held)
  missing = supports_near(wires, root, none).filter(support => not left.has(support))
  expect missing.all(support => support.wire == 0)
  expect missing.map(support => support.bead) == [25, 26, 27, 28, 29, 30, 31, 32, 33]
}
