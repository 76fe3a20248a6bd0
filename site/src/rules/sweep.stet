// The second rule: a tip takes the first support that its sweep touches.
//
// The soft end of a stem is its feeler, which swings from side to side. It's tested against the
// wires in every pose that it takes, from the end of the firm stem to the end of its bud.
import json { Json }
import math { pi, tau }
import ./coil { Grip }
import ./path { spacing }
import ./point { Point, flipped_angle, toward }
import ./wire { Wire }

// A feeler touches a bead that's this close. That's enough that no wire can slip between two poses.
pub const touch_distance = 4.5

const feeler_points = 18
const widest_curl = 2.5
const swing_per_tick = 0.065

// The bud fans out beyond the feeler, so it feels for wire in two wider circles, which cover it.
const bud_radii = [6.0, 7.7]

pub const feeler_length = F64(feeler_points) * spacing

// No probe can touch anything that's further than this from the end of the firm stem.
const reach = F64(feeler_points + 2) * spacing + bud_radii[1] + 1.0

// `heading` is the way that the firm stem points, and `swing` is how far through its cycle the
// feeler began. `leaving` is the grip that the tip has just come from, if there's one.
pub data Sweep is Json { heading: F64, swing: F64, age: Size = 0, leaving: Grip? = none }

// How far the feeler has swung, from -1 on the left to 1 on the right.
pub fn Sweep.lean(self) -> F64 { (@swing + F64(@age) * swing_per_tick).sin() }

// A feeler grows to its full length while the sweep is young.
pub fn Sweep.feeler_size(self) -> Size { min(1 + @age / 2, feeler_points) }

// An arc from the end of the stem.
pub fn Sweep.feeler(self, root: Point) -> List<Point> {
  claim result.size == @feeler_size()

  bend = widest_curl * @lean() / F64(feeler_points)
  var feeler = List<Point>(), at = root
  for i in 0..@feeler_size() {
    at += toward(@heading + bend * F64(i)) * spacing
    feeler.push(at)
  }

  feeler
}

// A sweep feels for wire with probes. Each touches any bead that's within `radius` of `at`.
pub data Probe { at: Point, radius: F64 }

// A bud points the way of its feeler's last step.
pub fn bud_on(root: Point, feeler: [Point]) -> [Probe; 2] {
  end = feeler[feeler.size - 1]
  step = end - (if feeler.size > 1 { feeler[feeler.size - 2] } else { root })
  [
    Probe { at: end + step, radius: bud_radii[0] },
    Probe { at: end + step * 2.0, radius: bud_radii[1] },
  ]
}

// In order, these are the end of the firm stem, each point of the feeler, and the bud's circles.
pub fn Sweep.probes(self, root: Point) -> List<Probe> {
  feeler = @feeler(root)
  ([root] + feeler).map(at => Probe { at, radius: touch_distance }) + bud_on(root, feeler)
}

// Half a cycle on, a feeler leans as far to the other side, and is swinging the other way.
pub fn Sweep.flipped(self) -> Sweep {
  Sweep {
    ..self,
    heading: flipped_angle(@heading),
    swing: (@swing + pi).floor_mod(tau),
    leaving: @leaving?.flipped(),
  }
}

// A place on a wire that a tip could take hold of.
pub data Support { wire: Size, bead: Size, at: Point }

// A stem lies against the few beads round its last grip already, so they're nothing new to find.
fn is_held(leaving: Grip?, wire: Size, bead: Size) -> Bool {
  leaving is some(grip) and grip.wire == wire and (grip.bead - bead).abs() <= 4
}

// Whether a tip may take a bead: it's on a wire, within reach, and more than four beads from the
// grip that the stem is leaving.
pub spec fn is_on_offer(wires: [Wire], root: Point, leaving: Grip?, wire: Int, bead: Int) -> Bool {
  0 <= wire < wires.size
    and 0 <= bead < wires[wire].beads.size
    and wires[wire].beads[bead].distance(root) <= reach
    and if leaving is some(grip) and grip.wire == wire { not -4 <= bead - grip.bead <= 4 }
}

// Every bead that's within reach of `root`, apart from those that the stem is holding.
pub fn supports_near(wires: [Wire], root: Point, leaving: Grip?) -> List<Support> {
  claim every wire, strung in wires {
    every bead, at in strung.beads {
      if is_on_offer(wires, root, leaving, wire, bead) {
        any support in result { identical(support, Support { wire, bead, at }) }
      }
    }
  }

  claim every support in result {
    is_on_offer(wires, root, leaving, support.wire, support.bead)
      and identical(support.at, wires[support.wire].beads[support.bead])
  }

  var supports = List<Support>()
  for wire, strung in wires {
    for bead, at in strung.beads {
      if at.distance(root) <= reach and not is_held(leaving, wire, bead) {
        supports.push(Support { wire, bead, at })
      }
    }
  }

  supports
}

pub fn touches(probe: Probe, support: Support) -> Bool {
  probe.at.distance(support.at) <= probe.radius
}

// `probe` is the number of the probe that touched, where 0 is the end of the firm stem.
pub data Touch { probe: Size, support: Support }

// If a sweep touches several supports in one pose, the first is the one that's nearest its root.
pub fn first_touch(probes: [Probe], supports: [Support]) -> Touch? {
  claim if result is some(touch) {
    touch.probe < probes.size
      and touches(probes[touch.probe], touch.support)
      and any support in supports { identical(support, touch.support) }
  }

  claim every i in 0..(result?.probe else probes.size) {
    every support in supports { not touches(probes[i], support) }
  }

  for number, probe in probes {
    for support in supports {
      if touches(probe, support) { return Touch { probe: number, support } }
    }
  }

  none
}
