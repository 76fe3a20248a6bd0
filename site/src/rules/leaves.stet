// Leaves come in pairs at a stem's joints, and each turns toward the most open space on its side.
import math { pi }
import ./chance { chance }
import ./point { Point, rim, toward }
import ./stem { Leaf, Place, Stem }
import ./wire { Wire }

// The length of a full-grown blade.
pub type LeafSize = Int where 14 <= it <= 56

// The space that a leaf takes up.
pub data Blade { middle: Point, radius: F64 }

pub fn blade_of(leaf: Leaf, joint: Point) -> Blade {
  Blade {
    middle: joint + toward(leaf.angle) * (leaf.stalk + 0.4 * leaf.size),
    radius: 0.52 * leaf.size,
  }
}

// The blades of all the leaves whose joints are within `range` of a point.
pub fn blades_near(stems: [Stem], at: Point, range: F64) -> List<Blade> {
  var blades = List<Blade>()
  for stem in stems {
    for node in stem.nodes {
      if node.leaves.is_empty() or node.at.distance(at) > range { continue }
      for leaf in node.leaves { blades.push(blade_of(leaf, node.at)) }
    }
  }

  blades
}

// The leaves that there's room for at a joint.
pub fn sprout(
  stems: [Stem],
  wires: [Wire],
  place: Place,
  full_size: LeafSize,
  clock: Size,
) -> List<Leaf> {
  stem = stems[place.stem]
  joint = stem.nodes[place.node].at
  range = 3.6 * F64(full_size)
  var obstacles = blades_near(stems, joint, range)

  // Leaves keep off the wires and their own stem too, so that the frame can still be read.
  for wire in wires { obstacles += specks_near(wire.beads, joint, range) }
  obstacles += specks_near(stem.nodes.map(node => node.at), joint, range)

  // The last leaves of a stem that has stopped are its youngest, and stay small.
  youth = if stem.tip.is_moving() {
    1.0
  } else {
    min(0.5 + F64(stem.nodes.size - place.node) / 30.0, 1.0)
  }

  var leaves = List<Leaf>()
  for side in [-1, 1] {
    size = F64(full_size) * youth * (0.6 + 0.5 * chance(place.stem, place.node, side))
    outward = stem.heading_at(place.node) + F64(side) * 0.36 * pi
    bud = Leaf { first_angle: outward, angle: outward, stalk: 5.0 + 0.36 * size, size, born: clock }
    leaf = fitted(bud, joint, obstacles) else continue
    obstacles.push(blade_of(leaf, joint))
    leaves.push(leaf)
  }

  leaves
}

fn specks_near(line: [Point], at: Point, range: F64) -> List<Blade> {
  line.filter(point => point.distance(at) < range).map(middle => Blade { middle, radius: 2.0 })
}

// Turns a bud to where it has the most room. If it doesn't fit there, a smaller leaf may.
fn fitted(bud: Leaf, joint: Point, obstacles: [Blade]) -> Leaf? {
  for share in [1.0, 0.7] {
    choices = turns.map(turn => Leaf {
      ..bud,
      angle: bud.angle + turn,
      stalk: bud.stalk * share,
      size: bud.size * share,
    })

    best = try choices.max_by(leaf => min(room(blade_of(leaf, joint), obstacles), ample_room))
    if room(blade_of(best, joint), obstacles) >= 0.0 { return best }
  }

  none
}

// A leaf turns no further than it has to for this much room, so the smaller turns come first.
const ample_room = 5.0
const turns = [0.0, -0.25, 0.25, -0.5, 0.5, -0.75, 0.75, -1.0, 1.0]

// The gap between a blade and whatever is nearest, which may be the rim of the sheet.
fn room(blade: Blade, obstacles: [Blade]) -> F64 {
  var nearest = blade.middle.margin() - rim
  for other in obstacles {
    nearest = min(nearest, other.middle.distance(blade.middle) - other.radius)
  }

  nearest - blade.radius
}
