const rising = Wire.along([Point(100.0, 300.0), Point(100.0, 230.0)])
const falling = Wire.along([Point(100.0, 230.0), Point(100.0, 300.0)])

// A letter for each step to the wire's end: l or r for the side, as a capital if it's in front.
fn climb(wire: Wire, bead: Size, way: Way, from: Point) -> Text {
  var grip = Grip.first([wire], 0, bead, way, from), sides = ""
  loop {
    side = if grip.position(wire).x > 100.0 { "r" } else { "l" }
    sides.add(if grip.is_in_front() { side.upper_ascii() } else { side })
    grip = grip.next(wire) else return sides
  }
}

test "a climbing vine crosses in front from right to left, whichever way its wire was drawn" {
  expect climb(rising, 0, :forward, Point(104.0, 300.0)) == "RRLLLlllrrrRRRLLLlllr"
  expect climb(falling, 20, :backward, Point(104.0, 300.0)) == "RRLLLlllrrrRRRLLLlllr"
}

test "a tip that arrives from the left goes behind first" {
  expect climb(rising, 0, :forward, Point(96.0, 300.0)) == "llrrrRRRLLLlllrrrRRRL"
}
