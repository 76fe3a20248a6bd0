// Snipping a vine, pulling one up, and taking down a wire.
import math { pi }
import ./garden { Garden }
import ./point { Point }
import ./stem { Node, Place, Stem, is_joint }
import ./sweep { Sweep }
import ./tips
import ./vines { Vines, root_of }
import ./wire { Wire }

pub type Job = snip(Place) | pull_up(root: Place) | take_down(wire: Size)

// Whether no stem is drawn through a point that's nearer to `at` than this.
spec fn has_no_stem_within(vines: Vines, at: Point, distance: F64) -> Bool {
  every stem in vines.stems {
    every point in stem.points() { not (point.distance(at) < distance) }
  }
}

spec fn is_nearest(vines: Vines, place: Place, at: Point, within: F64) -> Bool {
  vines.is_drawn(place)
    and vines.point(place).distance(at) < within
    and has_no_stem_within(vines, at, vines.point(place).distance(at))
}

spec fn has_no_wire_within(wires: [Wire], at: Point, distance: F64) -> Bool {
  every wire in wires {
    every bead in wire.beads { not (bead.distance(at) < distance) }
  }
}

spec fn is_nearest_wire(wires: [Wire], wire: Int, at: Point, within: F64) -> Bool {
  0 <= wire < wires.size and any bead in wires[wire].beads {
    bead.distance(at) < within and has_no_wire_within(wires, at, bead.distance(at))
  }
}

// The place on a stem, as it's drawn, that's nearest a point.
fn nearest_place(vines: Vines, at: Point, within: F64) -> Place? {
  // What's picked is in reach, and nothing that's drawn is nearer. Only a miss picks nothing.
  spec limit = if result is some(place) { vines.point(place).distance(at) } else { within }
  claim if result is some(place) { vines.is_drawn(place) and limit < within }
  claim every stem in vines.stems {
    every point in stem.points() { not (point.distance(at) < limit) }
  }

  var nearest: Place? = none, least = within
  for index, stem in vines.stems {
    invariant if nearest is some(place) {
      vines.is_drawn(place) and identical(least, vines.point(place).distance(at)) and least < within
    } else {
      identical(least, within)
    }

    for node, point in stem.points() {
      invariant every done in 0..index {
        every other in vines.stems[done].points() { not (other.distance(at) < least) }
      }

      invariant every done in 0..node { not (stem.points()[done].distance(at) < least) }

      if point.distance(at) < least {
        least = point.distance(at)
        nearest = Place { stem: index, node }
      }
    }
  }

  nearest
}

fn nearest_wire(garden: Garden, at: Point, within: F64) -> Size? {
  claim if result is some(wire) {
    is_nearest_wire(garden.wires, wire, at, within)
  } else {
    has_no_wire_within(garden.wires, at, within)
  }

  var nearest: Size? = none, least = within
  for index, wire in garden.wires {
    invariant if nearest is some(found) {
      found < garden.wires.size
        and least < within
        and any bead in garden.wires[found].beads { identical(least, bead.distance(at)) }
    } else {
      identical(least, within)
    }

    invariant has_no_wire_within(garden.wires[..index], at, least)

    for number, bead in wire.beads {
      invariant if nearest is some(found) {
        found < garden.wires.size
          and least < within
          and any other in garden.wires[found].beads { identical(least, other.distance(at)) }
      } else {
        identical(least, within)
      }

      invariant has_no_wire_within(garden.wires[..index], at, least)
      invariant every done in 0..number { not (wire.beads[done].distance(at) < least) }

      if bead.distance(at) < least {
        least = bead.distance(at)
        nearest = index
      }
    }
  }

  nearest
}

// A cut is at the nearest point. If that's the first of a shoot that's all feeler, it's at the
// foot.
spec fn is_aimed(vines: Vines, cut: Place, at: Point, within: F64) -> Bool {
  is_all_feeler = vines.stems.get(cut.stem)?.nodes.size == 1
  if is_all_feeler and cut.node == 1 { return false }
  is_nearest(vines, cut, at, within)
    or (is_all_feeler and cut.node == 0 and is_nearest(vines, Place { ..cut, node: 1 }, at, within))
}

pub fn snip_at(garden: Garden, at: Point, within: F64) -> Job? {
  spec vines = garden.vines
  claim if result is some(job) {
    job is :snip(cut) and vines.is_drawn(cut) and is_aimed(vines, cut, at, within)
  } else {
    has_no_stem_within(vines, at, within)
  }

  cut = try nearest_place(garden.vines, at, within)

  // A shoot that's all feeler, if cut at its foot, goes whole. A lone node couldn't be seen.
  is_at_foot = cut.node == 1 and garden.vines.stems[cut.stem].nodes.size == 1
  :snip(if is_at_foot { Place { ..cut, node: 0 } } else { cut })
}

// A wire comes before a vine, or one that's overgrown could never be picked.
pub fn removal_at(garden: Garden, at: Point, within: F64) -> Job? {
  spec vines = garden.vines
  claim match result {
    some(:take_down(wire)) => is_nearest_wire(garden.wires, wire, at, within)
    some(:pull_up(root)) => has_no_wire_within(garden.wires, at, within)
      and vines.is_drawn(root)
      and root.node == 0
      and vines.stems[root.stem].parent is none
      and any place: Place {
        is_nearest(vines, place, at, within) and root_of(vines.stems, place.stem) == root.stem
      }
    some(:snip(_)) => false
    none => has_no_wire_within(garden.wires, at, within) and has_no_stem_within(vines, at, within)
  }

  if nearest_wire(garden, at, within) is some(wire) { return :take_down(wire) }
  var place = try nearest_place(garden.vines, at, within)
  spec picked = place
  while garden.vines.stems[place.stem].parent is some(parent) {
    invariant vines.is_drawn(place)
      and root_of(vines.stems, place.stem) == root_of(vines.stems, picked.stem)

    place = parent
  }

  :pull_up(Place { stem: place.stem, node: 0 })
}

// Where the job cuts. To free a wire, each stem is cut where it first took hold of it.
fn Job.cuts(self, vines: Vines) -> List<Place> {
  match self {
    :snip(place) | :pull_up(place) => [place]
    :take_down(wire) => {
      var cuts = List<Place>()
      for index, stem in vines.stems {
        node = stem.nodes.find_where(it => it.grip?.wire == wire) else continue
        cuts.push(Place { stem: index, node })
      }

      cuts
    }
  }
}

// How many of each stem's points the job would leave.
pub fn Job.kept(self, vines: Vines) -> List<Size> {
  var kept = vines.stems.map(stem => stem.point_count())
  for cut in @cuts(vines) {
    for index, size in vines.kept_by(cut) { kept[index] = min(kept[index], size) }
  }

  kept
}

pub fn Job.carry_out(self, edit garden: Garden) {
  match self {
    :snip(cut) => snip(edit garden.vines, cut)
    :pull_up(root) => garden.vines.prune(root)
    :take_down(wire) => take_down(edit garden, wire)
  }

  // Light may now reach joints that were in the shade.
  garden.ripened = 0
}

fn snip(edit vines: Vines, cut: Place) {
  require vines.is_drawn(cut)

  // Apart from the pruning, a snip only adds side shoots, and those grow from below the cut.
  claim every index, size in (old vines).kept_by(cut) {
    identical(vines.stems[index], (old vines).stems[index].cut_to(size))
  }

  claim every index in (old vines).stems.size..vines.stems.size {
    vines.stems[index].parent is some(bud) and bud.stem == cut.stem and bud.node < cut.node
  }

  claim vines.stems.size
    == (old vines).stems.size + (if bud_below(old vines, cut) is none { 0 } else { 2 })

  woken = bud_below(vines, cut)
  vines.prune(cut)
  bud = woken else return
  vines.add(side_shoot(vines, bud, -1.0))
  vines.add(side_shoot(vines, bud, 1.0))
}

spec fn is_unused_joint(vines: Vines, place: Place) -> Bool {
  is_joint(place.node) and every stem in vines.stems { stem.parent != place }
}

// The nearest joint below a cut that has never had side shoots.
pub fn bud_below(vines: Vines, cut: Place) -> Place? {
  claim if result is some(bud) {
    bud.stem == cut.stem and bud.node < cut.node and is_unused_joint(vines, bud)
  }

  claim every node in 0..cut.node {
    if is_unused_joint(vines, Place { ..cut, node }) { result is some(bud) and node <= bud.node }
  }

  for node in reverse 0..cut.node {
    bud = Place { stem: cut.stem, node }
    if is_joint(node) and not vines.stems.any(stem => stem.parent == bud) { return bud }
  }

  none
}

// A side shoot swings outward first, so that it doesn't fall straight back on its parent's wire.
fn side_shoot(vines: Vines, bud: Place, side: F64) -> Stem {
  joint = vines.node(bud)

  // The parent's heading is taken over a whole turn, so that its weaving doesn't skew the shoots.
  below = vines.stems[bud.stem].nodes[max(bud.node - 12, 0)]
  sweep = Sweep {
    heading: (joint.at - below.at).angle() + side,
    swing: if side > 0.0 { 0.0 } else { pi },
    leaving: joint.grip,
  }

  Stem { parent: bud, nodes: [Node { at: joint.at }], tip: tips.search(sweep, 22), vigor: 120 }
}

// The stems that held the wire go back to searching from where they found it.
fn take_down(edit garden: Garden, wire: Size) {
  for cut in Job.take_down(wire).cuts(garden.vines) {
    if not garden.vines.has(cut) { continue }
    garden.vines.prune(cut)
    if cut.node == 0 { continue }
    heading = garden.vines.stems[cut.stem].heading_at(cut.node - 1)
    garden.vines.extend(cut.stem, [], tips.search(Sweep { heading, swing: 0.0 }, 0))
  }

  // An empty wire stays in the list, so that the others keep their numbers.
  garden.wires[wire].beads.clear()
}
