// What a tip has to do in a tick, written apart from the code that does it.
import ./coil { Grip }
import ./point { Point }
import ./stem { Node, Search, Stem, Tip }
import ./sweep { Support, Sweep, bud_on, is_on_offer, touch_distance }
import ./tips { ticks_per_curl, ticks_per_grip }
import ./wire { Wire }

// Whether the rules let a stem gain the nodes `added` in this tick, and end it with `tip`. Only a
// tip that has stopped, or is between two steps, may do nothing.
pub spec fn is_due(stem: Stem, wires: [Wire], clock: Int, added: [Node], tip: Tip) -> Bool {
  is_idle = added.is_empty() and identical(tip, stem.tip)
  end = stem.nodes.last() else return is_idle
  match stem.tip {
    :searching(search) => if tip is :winding {
      takes_first_support(search.sweep, end.at, wires, added)
    } else {
      is_clear(search.sweep, end.at, wires, probe_count(search.sweep))
        and holds_nothing(added)
        and sweeps_on(search, tip)
    }
    :winding if clock % ticks_per_grip == 0 => {
      if end.grip is some(grip) { winds_on(stem, grip, wires, added, tip) } else { is_idle }
    }
    :curling(left) if clock % ticks_per_curl == 0 => {
      holds_nothing(added) and (tip is :resting or tip is :curling(less) and less < left)
    }
    else => is_idle
  }
}

pub spec fn holds_nothing(nodes: [Node]) -> Bool {
  every node in nodes { node.grip is none }
}

// A sweep's probes, in order, are the end of the firm stem, each point of the feeler, and the two
// circles of the bud.
pub spec fn probe_count(sweep: Sweep) -> Int { 1 + sweep.feeler_size() + 2 }

// This doesn't go by `Sweep.probes`, or a probe that was left out there would be left out here too.
spec fn lies_against(sweep: Sweep, root: Point, probe: Int, at: Point) -> Bool {
  size = sweep.feeler_size()
  if probe == 0 { return root.distance(at) <= touch_distance }
  if probe <= size {
    return sweep.feeler(root)[probe - 1].distance(at) <= touch_distance
  }

  circle = bud_on(root, sweep.feeler(root))[probe - size - 1]
  circle.at.distance(at) <= circle.radius
}

// Whether one of the sweep's probes touches a bead that the tip may take.
pub spec fn meets(
  sweep: Sweep,
  root: Point,
  wires: [Wire],
  probe: Int,
  wire: Int,
  bead: Int,
) -> Bool {
  0 <= probe < probe_count(sweep)
    and is_on_offer(wires, root, sweep.leaving, wire, bead)
    and lies_against(sweep, root, probe, wires[wire].beads[bead])
}

// Whether the sweep's first `size` probes touch nothing.
pub spec fn is_clear(sweep: Sweep, root: Point, wires: [Wire], size: Int) -> Bool {
  every probe in 0..size {
    every wire in 0..wires.size {
      every bead in 0..wires[wire].beads.size { not meets(sweep, root, wires, probe, wire, bead) }
    }
  }
}

// The last new node holds a bead that the sweep touches, and it touches none nearer its root.
pub spec fn takes_first_support(sweep: Sweep, root: Point, wires: [Wire], added: [Node]) -> Bool {
  last = added.last() else return false
  grip = last.grip else return false
  holds_nothing(added[..added.size - 1])
    and is_in_place(last, wires)
    and any probe in 0..probe_count(sweep) {
      meets(sweep, root, wires, probe, grip.wire, grip.bead) and is_clear(sweep, root, wires, probe)
    }
}

pub spec fn ends_on(added: [Node], support: Support) -> Bool {
  added.last()?.grip is some(grip) and grip.wire == support.wire and grip.bead == support.bead
}

// The sweep takes its very next pose, or once its time is up, dozes in the one that it has tried.
spec fn sweeps_on(search: Search, tip: Tip) -> Bool {
  if search.sweep.age >= search.dozes_at { return identical(tip, :dozing(search.sweep)) }
  tip is :searching(next)
    and next.sweep.age == search.sweep.age + 1
    and identical(next.sweep.swing, search.sweep.swing)
    and next.sweep.leaving == search.sweep.leaving
    and next.dozes_at == search.dozes_at
}

// A vine takes the next step round its wire. It lets go only at the wire's end, and if it has
// the vigor to sweep again, that last grip is the one that it's leaving.
spec fn winds_on(stem: Stem, grip: Grip, wires: [Wire], added: [Node], tip: Tip) -> Bool {
  if grip.wire < wires.size and 0 <= grip.bead + grip.way.step < wires[grip.wire].beads.size {
    tip is :winding
      and added is [node]
      and node.grip is some(next)
      and next.follows(grip)
      and is_in_place(node, wires)
  } else if stem.nodes.size > stem.vigor {
    added.is_empty() and tip is :curling(_)
  } else {
    added.is_empty() and tip is :searching(next) and next.sweep.leaving == grip
  }
}

// Whether a node holds a bead that's there, and lies where its grip says.
spec fn is_in_place(node: Node, wires: [Wire]) -> Bool {
  node.grip is some(grip)
    and grip.wire < wires.size
    and grip.bead < wires[grip.wire].beads.size
    and identical(node.at, grip.position(wires[grip.wire]))
}
