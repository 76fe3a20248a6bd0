// What a tap with Snip or Remove means.
import ./garden { Garden }
import ./jobs { Job, just_above_foot }
import ./point { Point }
import ./stem { Place, Stem }
import ./vines { Vines, root_of }
import ./wire { Wire }

pub fn snip_at(garden: Garden, at: Point, within: F64) -> Job? {
  spec vines = garden.vines
  claim if result is some(job) {
    job.fits(vines) and job is :snip(cut) and is_aimed(vines, cut, at, within)
  } else {
    has_no_stem_within(vines, at, within)
  }

  cut = try nearest_place(garden.vines, at, within)
  :snip(if cut.node == just_above_foot { Place { ..cut, node: 0 } } else { cut })
}

// A wire comes before a vine, or one that's overgrown could never be picked. But it doesn't come
// before a foot that's nearer, or a vine that stands close to its wire could never be.
pub fn removal_at(garden: Garden, at: Point, within: F64) -> Job? {
  spec vines = garden.vines
  spec wire_reach = distance_to_foot(vines, at, within)
  claim if result is some(job) { job.fits(vines) }
  claim match result {
    some(:take_down(wire)) => is_nearest_wire(garden.wires, wire, at, within)
    some(:pull_up(root)) => has_no_wire_within(garden.wires, at, wire_reach) and any place: Place {
      is_nearest(vines, place, at, within) and root_of(vines.stems, place.stem) == root.stem
    }
    some(:snip(_)) => false
    none => has_no_wire_within(garden.wires, at, within) and has_no_stem_within(vines, at, within)
  }

  // A tap that's nearer to a vine's foot than to a wire never costs that wire.
  claim if result is some(:take_down(wire)) {
    any bead in garden.wires[wire].beads { has_no_foot_within(vines, at, bead.distance(at)) }
  }

  to_foot = distance_to_foot(garden.vines, at, within)
  if nearest_wire(garden, at, to_foot) is some(wire) { return :take_down(wire) }
  var place = try nearest_place(garden.vines, at, within)
  spec picked = place
  while garden.vines.stems[place.stem].parent is some(parent) {
    invariant vines.is_drawn(place)
      and root_of(vines.stems, place.stem) == root_of(vines.stems, picked.stem)

    place = parent
  }

  :pull_up(Place { stem: place.stem, node: 0 })
}

// The place on a stem, as it's drawn, that's nearest a point.
fn nearest_place(vines: Vines, at: Point, within: F64) -> Place? {
  // What's picked is in reach, and nothing that's drawn is nearer. Only a miss picks nothing.
  spec limit = if result is some(place) { vines.point(place).distance(at) } else { within }
  claim if result is some(place) { vines.is_drawn(place) and limit < within }
  claim has_no_stem_within(vines, at, limit)
  claim has_no_foot_within(vines, at, limit)

  var nearest: Place? = none, least = within
  for index, stem in vines.stems {
    invariant if nearest is some(place) {
      vines.is_drawn(place) and identical(least, vines.point(place).distance(at)) and least < within
    } else {
      identical(least, within)
    }

    for node, point in stem.points() {
      invariant every done in 0..index {
        every other in vines.stems[done].points() { not (other.distance(at) < least) }
      }

      invariant every done in 0..index {
        not (foot_of(vines.stems[done]) is some(foot) and foot.distance(at) < least)
      }

      invariant every done in 0..node { not (stem.points()[done].distance(at) < least) }

      if point.distance(at) < least {
        least = point.distance(at)
        nearest = Place { stem: index, node }
      }
    }
  }

  nearest
}

fn nearest_wire(garden: Garden, at: Point, within: F64) -> Size? {
  claim if result is some(wire) {
    is_nearest_wire(garden.wires, wire, at, within)
  } else {
    has_no_wire_within(garden.wires, at, within)
  }

  var nearest: Size? = none, least = within
  for index, wire in garden.wires {
    invariant if nearest is some(found) {
      found < garden.wires.size
        and least < within
        and any bead in garden.wires[found].beads { identical(least, bead.distance(at)) }
    } else {
      identical(least, within)
    }

    for number, bead in wire.beads {
      invariant has_no_wire_within(garden.wires[..index], at, least)
      invariant every done in 0..number { not (wire.beads[done].distance(at) < least) }

      if bead.distance(at) < least {
        least = bead.distance(at)
        nearest = index
      }
    }
  }

  nearest
}

// How far off the nearest foot is, or `within` if there's none as near as that.
fn distance_to_foot(vines: Vines, at: Point, within: F64) -> F64 {
  claim has_no_foot_within(vines, at, result)
  claim identical(result, within)
    or result < within and any stem in vines.stems {
      foot_of(stem) is some(foot) and identical(result, foot.distance(at))
    }

  var least = within
  for stem in vines.stems {
    if foot_of(stem) is some(foot) and foot.distance(at) < least { least = foot.distance(at) }
  }

  least
}

// Where a stem stands, if it's the first of its plant.
fn foot_of(stem: Stem) -> Point? {
  if stem.parent is none { stem.nodes.first()?.at } else { none }
}

// The rest is what the claims above mean.

// A cut is at the nearest point. If that's the first above a stem's foot, it's at the foot.
spec fn is_aimed(vines: Vines, cut: Place, at: Point, within: F64) -> Bool {
  is_nearest(vines, cut, at, within)
    or (cut.node == 0 and is_nearest(vines, Place { ..cut, node: just_above_foot }, at, within))
}

spec fn is_nearest(vines: Vines, place: Place, at: Point, within: F64) -> Bool {
  vines.is_drawn(place)
    and vines.point(place).distance(at) < within
    and has_no_stem_within(vines, at, vines.point(place).distance(at))
}

spec fn is_nearest_wire(wires: [Wire], wire: Int, at: Point, within: F64) -> Bool {
  0 <= wire < wires.size and any bead in wires[wire].beads {
    bead.distance(at) < within and has_no_wire_within(wires, at, bead.distance(at))
  }
}

// Whether no stem is drawn through a point that's nearer to `at` than this.
spec fn has_no_stem_within(vines: Vines, at: Point, distance: F64) -> Bool {
  every stem in vines.stems {
    every point in stem.points() { not (point.distance(at) < distance) }
  }
}

spec fn has_no_wire_within(wires: [Wire], at: Point, distance: F64) -> Bool {
  every wire in wires {
    every bead in wire.beads { not (bead.distance(at) < distance) }
  }
}

spec fn has_no_foot_within(vines: Vines, at: Point, distance: F64) -> Bool {
  every stem in vines.stems {
    not (foot_of(stem) is some(foot) and foot.distance(at) < distance)
  }
}
