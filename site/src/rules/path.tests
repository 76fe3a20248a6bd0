type Waver = Int where -15 <= it <= 15

test "an evened line keeps its ends and has no long gaps" (corners: List<(u8, u8)>) {
  points = corners.map(((x, y)) => Point(F64(x), F64(y)))
  even = evened(points)
  expect even.first() == points.first()
  if even.size > 1 { expect even.last() == points.last() }
  for i in 1..even.size { expect even[i - 1].distance(even[i]) <= 1.5 * spacing }
}

test "a shaky straight stroke is pulled taut" {
  taut = tidied([Point(0.0, 0.0), Point(100.0, 4.0), Point(200.0, -3.0), Point(350.0, 0.0)])
  expect taut.size == 101 and taut.all(point => point.y == 0.0)
}

test "a bend is kept, and so is a stroke that doubles back" {
  bent = tidied([Point(0.0, 0.0), Point(100.0, 60.0), Point(200.0, 0.0)])
  expect bent.any(point => point.y > 55.0)
  doubled = tidied([Point(0.0, 0.0), Point(200.0, 0.0), Point(100.0, 0.0)])
  expect doubled.any(point => point.x > 190.0)
}

test "any stroke that isn't a tap leaves a line that can be seen" (wavers: List<(Waver, Waver)>) {
  stroke = wavers.map(((x, y)) => Point(F64(x), F64(y)))
  if is_tap(stroke) { return }
  line = tidied(stroke)
  expect line.any(point => point.distance(line[0]) > 2.0 * spacing)
}

expect tidied([]) == []
expect tidied([Point(5.0, 5.0), Point(5.0, 5.0)]) == [Point(5.0, 5.0)]
