import math { tau }
import ./helpers { grown }

const rising = Wire.along([Point(100.0, 300.0), Point(100.0, 230.0)])
const falling = Wire.along([Point(100.0, 230.0), Point(100.0, 300.0)])

// A letter for each step to the wire's end: l or r for the side, as a capital if it's in front.
fn climb(wire: Wire, bead: Size, way: Way, from: Point) -> Text {
  var grip = Grip.first([wire], 0, bead, way, from), sides = ""
  loop {
    side = if grip.position(wire).x > 100.0 { "r" } else { "l" }
    sides.add(if grip.is_in_front() { side.upper_ascii() } else { side })
    grip = grip.next(wire) else return sides
  }
}

test "a climbing vine crosses in front from right to left, whichever way its wire was drawn" {
  expect climb(rising, 0, :forward, Point(104.0, 300.0)) == "RRLLLlllrrrRRRLLLlllr"
  expect climb(falling, 20, :backward, Point(104.0, 300.0)) == "RRLLLlllrrrRRRLLLlllr"
}

test "a tip that arrives from the left goes behind first" {
  expect climb(rising, 0, :forward, Point(96.0, 300.0)) == "llrrrRRRLLLlllrrrRRRL"
}

test "every vine is the same screw, whichever way its wire runs" {
  eighth = each(0..8)
  is_reversed = each(false, true)
  middle = Point(600.0, 400.0)
  along = point.toward(tau * F64(eighth) / 8.0)
  wire: List<Point> = [middle, middle + along * 250.0]
  garden = grown(
    [if is_reversed { wire.reversed() } else { wire }],
    [[middle - along * 40.0, middle - along * 7.0]],
  )

  // This goes by where the nodes are on the sheet, and not by their hours.
  nodes = garden.vines.stems[0].nodes
  var crossings = List<Bool>()
  for i in 1..nodes.size {
    grip = nodes[i].grip else continue
    was_right = (nodes[i - 1].at - middle).dot(along.turned_right()) > 0.0
    is_right = (nodes[i].at - middle).dot(along.turned_right()) > 0.0
    if was_right == is_right or nodes[i - 1].grip is none { continue }
    expect grip.is_in_front() == was_right
    expect crossings.last() != grip.is_in_front()
    crossings.push(grip.is_in_front())
  }

  expect crossings.size == 12
}
