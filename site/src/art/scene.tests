fn one_vine() -> Garden {
  var garden = Garden {}
  garden.add_wire([Point(400.0, 600.0), Point(400.0, 250.0)])
  garden.plant([Point(400.0, 700.0), Point(400.0, 610.0)], vigor: 0)
  garden.finish_growing()
  garden
}

test "strands that cross to the left are drawn over the wire, and those that cross back under it" {
  var is_over_wire = false, over = 0, under = 0
  for mark in whole(one_vine()) {
    :strand(strand) = mark else continue
    is_over_wire = is_over_wire or strand.ink == :twine

    // The stalks of leaves and cones cross the wire too, but have only three points.
    [first, _, _, .., last] = strand.points else continue
    crosses = (first.x - 400.0) * (last.x - 400.0) < -25.0 and 250.0 < last.y < 590.0
    if not crosses { continue }
    expect is_over_wire == (last.x < first.x)
    if is_over_wire { over += 1 } else { under += 1 }
  }

  // The wire is 350 long, and one turn takes 42. The last pass behind ends above the wire.
  expect (over, under) == (8, 7)
}

test "every leaf and every cone is drawn once" {
  garden = one_vine()
  nodes = garden.vines.stems[0].nodes
  marks = whole(garden)
  leaves = marks.count(mark => mark is :stamp(stamp) and stamp.figure is :leaf(_, _))
  cones = marks.count(mark => mark is :stamp(stamp) and stamp.figure is :cone)
  expect leaves > 0 and leaves == nodes.sum(node => node.leaves.size)
  expect cones > 0 and cones == nodes.sum(node => Int(node.bunch?.count else return 0))
}
