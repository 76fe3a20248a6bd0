import ../rules/point { Point, down }

test "a figure is placed, turned and sized as its mark says" {
  cone = Stamp { figure: :cone, at: Point(10.0, 20.0), angle: down, size: 25.0 }
  file = document([:stamp(cone)], :pale, true)
  expect file.contains("<g id='cone-0'>")
  expect file.contains("href='#cone-0' transform='translate(10.0 20.0) rotate(90.0) scale(0.250)'")
}

test "a strand bends round its middle points" {
  points = [Point(0.0, 0.0), Point(8.0, 0.0), Point(8.0, 8.0), Point(0.0, 8.0)]
  file = document([:strand(Strand { points, width: 2.0, ink: :twine })], :pale, true)
  expect file.contains("d='M0.0 0.0Q8.0 0.0 8.0 4.0Q8.0 8.0 0.0 8.0L0.0 8.0' stroke='#a9683a'")
}
