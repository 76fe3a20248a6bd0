// What a growing tip does in one tick of the garden's clock. growing.stet says what it has to do.
import ./coil { Grip, Way }
import ./growing {
  ends_on, holds_nothing, is_clear, is_due, meets, probe_count, takes_first_support,
}
import ./path { spacing }
import ./point { Point, toward, turn_between, up }
import ./stem { Node, Search, Stem, Tip, is_wound_right, may_follow }
import ./sweep {
  Probe, Support, Sweep, Touch, feeler_length, first_touch, supports_near, touch_distance,
}
import ./wire { Wire }

const ticks_per_stretch = 4
pub const ticks_per_grip = 2
pub const ticks_per_curl = 3
const curl_nodes = 13
const beads_per_turn = 12

// A wire is steep if it rises by more than this for each unit of its length, which is 30 degrees.
const steep_rise = 0.5

// To pick its way along a gentler slope, a vine looks at this many beads on each side.
const beads_compared = 40

// How many nodes a search may add to its stem, by how it began. A tip that's woken by a new wire,
// or that has lost its wire, adds none.
pub const planted_stretch = 90
pub const side_shoot_stretch = 22
pub const wire_end_stretch = 6

// A feeler takes 34 ticks to reach its full length, and about 96 to swing to both sides and back.
const ticks_to_swing_round = 130

// A stem stops lengthening near the sheet's edge. It looks this far ahead, which is just past what
// its feeler could touch, and that place has to be this far inside the edge.
const look_ahead = feeler_length + touch_distance + 1.0
const edge_clearance = 10.0

// The nodes to add to a stem, and what its tip does next.
pub data Step { nodes: List<Node> = [], tip: Tip }

// Returns none if the stem has nothing to do in this tick.
pub fn next_step(stem: Stem, stems: [Stem], wires: [Wire], clock: Int) -> Step? {
  claim if result is some(step) {
    not stem.nodes.is_empty()
      and is_wound_right(step.nodes)
      and (step.nodes.is_empty() or may_follow(stem.nodes[stem.nodes.size - 1], step.nodes[0]))
  }

  claim if result is some(step) {
    is_due(stem, wires, clock, step.nodes, step.tip)
  } else {
    is_due(stem, wires, clock, [], stem.tip)
  }

  end = try stem.nodes.last()
  match stem.tip {
    :searching(search) => feel(search, end.at, stems, wires)
    :winding if clock % ticks_per_grip == 0 => wind(stem, try end.grip, wires)
    :curling(left) if clock % ticks_per_curl == 0 => curl(stem, end.at, left)
    else => none
  }
}

fn feel(search: Search, root: Point, stems: [Stem], wires: [Wire]) -> Step {
  // The tip takes hold as soon as it touches something, just where it touched, and not before.
  spec found =
    first_touch(search.sweep.probes(root), supports_near(wires, root, search.sweep.leaving))
  claim if found is some(touch) {
    result.tip is :winding
      and takes_first_support(search.sweep, root, wires, result.nodes)
      and ends_on(result.nodes, touch.support)
  } else {
    result.tip is not :winding
      and is_clear(search.sweep, root, wires, probe_count(search.sweep))
      and holds_nothing(result.nodes)
  }

  probes = search.sweep.probes(root)
  supports = supports_near(wires, root, search.sweep.leaving)
  touch = first_touch(probes, supports) else return sweep_on(search, root)

  // The probe that touched is the first to meet a wire.
  prove meets(search.sweep, root, wires, touch.probe, touch.support.wire, touch.support.bead)
  prove is_clear(search.sweep, root, wires, touch.probe)

  take_hold(touch, probes, stems, wires)
}

fn take_hold(touch: Touch, probes: [Probe], stems: [Stem], wires: [Wire]) -> Step {
  support = touch.support
  way = better_way(support, heading_toward(touch, probes), stems, wires[support.wire])
  grip = Grip.first(wires, support.wire, support.bead, way, probes[touch.probe].at)
  held = Node { at: grip.position(wires[support.wire]), grip }

  var nodes = firmed_up(touch, probes, held.at)
  nodes.push(held)
  Step { nodes, tip: :winding }
}

// The way from the end of the firm stem to the probe that touched. If that end itself touched, it's
// the way that the feeler sets out.
fn heading_toward(touch: Touch, probes: [Probe]) -> Point {
  ahead = if touch.probe == 0 { probes[1] } else { probes[touch.probe] }
  toward((ahead.at - probes[0].at).angle())
}

// The tip firms up as it lies, between the end of the firm stem and the probe that touched. If no
// probe is between those, it gets a node halfway to where it takes hold, since at least one has to
// hold nothing, to part the new coil from any that the stem has just left.
fn firmed_up(touch: Touch, probes: [Probe], held_at: Point) -> List<Node> {
  if touch.probe <= 1 { return [Node { at: probes[0].at.mix(held_at, 0.5) }] }
  probes[1..touch.probe].map(probe => Node { at: probe.at })
}

// The feeler swings on, and now and then the stem behind it lengthens. It bends toward the sky,
// and a little with each swing.
fn sweep_on(search: Search, root: Point) -> Step {
  if search.sweep.age >= search.dozes_at { return Step { tip: :dozing(search.sweep) } }

  var next = search
  next.sweep.age += 1
  heading = search.sweep.heading
  has_room = (root + toward(heading) * look_ahead).margin() > edge_clearance
  if next.stretch == 0 or next.sweep.age % ticks_per_stretch != 0 or not has_room {
    return Step { tip: :searching(next) }
  }

  next.stretch -= 1
  next.sweep.heading += 0.015 * turn_between(heading, up) + 0.04 * search.sweep.lean()
  Step { nodes: [Node { at: root + toward(heading) * spacing }], tip: :searching(next) }
}

// Sets a sweep going for long enough to use its stretch, and then to swing right round.
pub fn search(sweep: Sweep, stretch: Size) -> Tip {
  dozes_at = sweep.age + stretch * ticks_per_stretch + ticks_to_swing_round
  :searching(Search { sweep, stretch, dozes_at })
}

// A vine climbs a steep wire if there's room for a turn. Elsewhere it would rather go where there's
// bare wire, and upward, and on as it was heading.
fn better_way(support: Support, heading: Point, stems: [Stem], wire: Wire) -> Way {
  direction = wire.direction_at(support.bead)
  rise = direction.dot(toward(up))
  if rise > steep_rise and support.bead + beads_per_turn < wire.beads.size { return :forward }
  if rise < -steep_rise and support.bead >= beads_per_turn { return :backward }

  wound = wound_beads(stems, support.wire)
  leaning = direction.dot(toward(up) + heading * 0.5)
  next = support.bead + 1
  forward = appeal(wound, next, min(next + beads_compared, wire.beads.size))
  backward = appeal(wound, max(support.bead - beads_compared, 0), support.bead)
  if forward * (2.0 + leaning) >= backward * (2.0 - leaning) { :forward } else { :backward }
}

fn appeal(wound: Set<Int>, from: Int, to: Int) -> F64 {
  var total = 0.0
  for bead in from..to {
    total += if wound.has(bead) { 0.1 } else { 1.0 }
  }

  total
}

// The beads of one wire that have a vine on them.
pub fn wound_beads(stems: [Stem], wire: Int) -> Set<Int> {
  var wound = Set<Int>()
  for stem in stems {
    for node in stem.nodes {
      if node.grip is some(grip) and grip.wire == wire { wound.add(grip.bead) }
    }
  }

  wound
}

fn wind(stem: Stem, grip: Grip, wires: [Wire]) -> Step {
  // A vine never lets go of a wire before its end.
  claim if grip.wire < wires.size and 0 <= grip.bead + grip.way.step < wires[grip.wire].beads.size {
    result.tip is :winding
      and result.nodes is [node]
      and node.grip is some(next)
      and next.follows(grip)
  }

  if wires.get(grip.wire) is some(wire) and grip.next(wire) is some(next) {
    return Step { nodes: [Node { at: next.position(wire), grip: next }], tip: :winding }
  }

  if stem.nodes.size > stem.vigor {
    return Step { tip: :curling(min(curl_nodes, stem.nodes.size / 9)) }
  }

  heading = stem.heading_at(stem.nodes.size - 1)
  Step { tip: search(Sweep { heading, swing: 0.0, leaving: grip }, wire_end_stretch) }
}

// A vine that's spent ends in a flourish, which tightens as it goes. A short vine has a short one.
fn curl(stem: Stem, end: Point, left: Size) -> Step {
  if left == 0 or stem.nodes.size < 2 { return Step { tip: :resting } }
  heading = (end - stem.nodes[stem.nodes.size - 2].at).angle() - 0.055 * F64(curl_nodes - left)
  Step { nodes: [Node { at: end + toward(heading) * spacing }], tip: :curling(left - 1) }
}
