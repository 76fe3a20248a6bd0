// Cones hang from the joints that the sun reaches.
import ./chance { chance }
import ./leaves { Blade, LeafSize, blades_near }
import ./point { Point, rim, toward, up }
import ./stem { Bunch, Place, Stem }

// Degrees to the right of overhead.
pub type Sun = Int where -75 <= it <= 75

// Light gets round a leaf that's further off than this many times its length.
const shadow_lengths = 3.5

// Whether a leaf stands between a point and the sun. A cone hangs in front of the leaves that are
// just where it is, so those don't count.
fn shades(blade: Blade, at: Point, sun: Sun) -> Bool {
  sunward = toward(up + F64(sun).to_radians())
  apart = blade.middle - at
  apart.dot(sunward) > blade.radius and apart.dot(sunward.turned_right()).abs() < blade.radius
}

pub fn is_lit(stems: [Stem], at: Point, sun: Sun, leaf_size: LeafSize) -> Bool {
  not blades_near(stems, at, shadow_lengths * F64(leaf_size)).any(blade => shades(blade, at, sun))
}

// The bunch that forms at a joint, if it has both light and room. A plant's foot bears none.
pub fn form(stems: [Stem], place: Place, sun: Sun, leaf_size: LeafSize, clock: Size) -> Bunch? {
  claim if result is some(bunch) { is_lit(stems, bunch.at, sun, leaf_size) }
  claim if result is not none { stems[place.stem].nodes[place.node].bunch is none }

  joint = stems[place.stem].nodes[place.node]
  is_foot = joint.grip is none and stems[place.stem].parent is none
  if is_foot or joint.bunch is not none { return none }

  luck = chance(place.stem, place.node)
  size = (7.0 + 0.72 * F64(leaf_size)) * (0.85 + 0.3 * luck)
  sunny_side = if sun < 0 { -1.0 } else { 1.0 }
  for side in [sunny_side, -sunny_side] {
    at = joint.at + Point(side * 1.15, -0.1) * size
    if at.margin() > rim + size
        and is_lit(stems, at, sun, leaf_size)
        and has_room(stems, at, size) {
      return Bunch {
        at,
        size,
        count: 1 + (chance(place.node, place.stem) * 3.0).to_int_clamped(0, 2),
        born: clock,
      }
    }
  }

  none
}

fn has_room(stems: [Stem], at: Point, size: F64) -> Bool {
  not stems.any(
    stem => stem.nodes.any(node => node.bunch is some(other) and other.at.distance(at) < 1.9 * size)
  )
}
