// The first rule: every vine winds the same way, in front of its wire and then behind it.
//
// A vine goes round its wire in twelve steps, like the hand of a clock. Seen from ahead of the tip
// it goes clockwise, as a real hop does.
import json { Json }
import ./point { Point }
import ./wire { Wire }

pub const radius = 6.4

pub type Hour = Int where 0 <= it < 12

// How far the vine is to the right of its wire, and how far in front of it, in hundredths of the
// coil's radius.
table offset(hour: Hour) -> (Int, Int) {
  0    => (97, 26)
  1    => (71, 71)
  2    => (26, 97)
  3    => (-26, 97)
  4    => (-71, 71)
  5    => (-97, 26)
  6    => (-97, -26)
  7    => (-71, -71)
  8    => (-26, -97)
  9    => (26, -97)
  10   => (71, -71)
  else => (97, -26)
}

// Which way a vine travels along the beads of its wire.
pub table Way | step: Int {
  forward     | 1
  backward    | -1
}

pub Way is Json

// Where one point of a vine holds a wire.
pub data Grip is Json { wire: Size, bead: Size, way: Way, hour: Hour }

pub fn Grip.rightward(self) -> Int { offset(@hour).0 }
pub fn Grip.is_in_front(self) -> Bool { offset(@hour).1 > 0 }

// Whether this grip is one bead further along the same wire, and one hour further round it.
pub fn Grip.follows(self, before: Grip) -> Bool {
  @wire == before.wire
    and @way == before.way
    and @bead - before.bead == @way.step
    and @hour == (before.hour + 1) % 12
}

// The first grip of a tip that arrives from `from`. It starts on the side that the tip is on.
pub fn Grip.first(wires: [Wire], wire: Size, bead: Size, way: Way, from: Point) -> Grip {
  claim result.wire == wire and result.bead == bead

  is_on_right = (from - wires[wire].beads[bead]).dot(right_of(wires[wire], bead, way)) >= 0.0
  Grip { wire, bead, way, hour: if is_on_right { 1 } else { 7 } }
}

// The grip after this one, or none at the end of the wire.
pub fn Grip.next(self, wire: Wire) -> Grip? {
  claim (result is none) == not (0 <= @bead + @way.step < wire.beads.size)
  claim if result is some(next) { next.follows(self) }

  bead = @bead + @way.step
  if not 0 <= bead < wire.beads.size { return none }
  Grip { ..self, bead, hour: (@hour + 1) % 12 }
}

pub fn Grip.position(self, wire: Wire) -> Point {
  require @bead < wire.beads.size
  claim never panics

  wire.beads[@bead] + right_of(wire, @bead, @way) * (radius * F64(@rightward()) / 100.0)
}

// In a mirror, a vine would wind the wrong way. So a flip takes it half a turn round its wire,
// which changes front for back as well as left for right, and leaves it the same screw.
pub fn Grip.flipped(self) -> Grip {
  claim result.rightward() == -@rightward() and result.is_in_front() != @is_in_front()

  Grip { ..self, hour: (@hour + 6) % 12 }
}

// Right and left are the vine's own, which makes the coil the same screw whichever way it travels.
fn right_of(wire: Wire, bead: Size, way: Way) -> Point {
  (wire.direction_at(bead) * F64(way.step)).turned_right()
}

// A vine only ever crosses in front from right to left, and behind from left to right. It changes
// between the two only when it's well out to one side, so it never passes through its wire.
pub proof fn winds_one_way(before: Grip, after: Grip) {
  require after.follows(before)

  claim if before.is_in_front() and after.is_in_front() { after.rightward() < before.rightward() }
  claim if not before.is_in_front() and not after.is_in_front() {
    after.rightward() > before.rightward()
  }

  claim if before.is_in_front() != after.is_in_front() {
    after.rightward() == before.rightward() and after.rightward().abs() > 90
  }
}

// Wherever a vine is in front of its wire, it's behind it six steps later, and the other way round.
pub proof fn alternates(grips: [Grip; 7]) {
  require every i in 1..7 { grips[i].follows(grips[i - 1]) }

  claim grips[6].is_in_front() != grips[0].is_in_front()
}
