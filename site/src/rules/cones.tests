import ./garden { Garden }
import ./helpers { bunches, shoot_at, upright }
import ./stem { Leaf, Node }

test "a leaf shades only what's behind it, as the sun sees it" {
  leaf = Blade { middle: Point(150.0, 50.0), radius: 12.0 }
  expect shades(leaf, Point(100.0, 100.0), 45)
  expect not shades(leaf, Point(100.0, 100.0), 0) and not shades(leaf, Point(100.0, 100.0), -45)
  expect shades(leaf, Point(150.0, 100.0), 0) and not shades(leaf, Point(150.0, 0.0), 0)
}

test "a leaf casts its shade for three and a half of its lengths" {
  (drop, has_light) = each((50.0, false), (135.0, false), (145.0, true))
  leaf = Leaf { first_angle: point.down, angle: point.down, stalk: 10.0, size: 40.0, born: 0 }
  stem = Stem { nodes: [Node { at: Point(400.0, 300.0), leaves: [leaf] }], tip: :resting }
  expect is_lit([stem], Point(400.0, 300.0 + drop), 0, 40) == has_light
}

test "cones form on the sunny side of a hedge, and all of them have light" {
  sun: Sun = each(-70, 70)
  rows = [400.0, 480.0, 560.0]
  var garden = Garden { sun }
  for x in rows {
    garden.add_wire(upright(x))
    garden.plant(shoot_at(x), vigor: 0)
  }

  garden.finish_growing()
  sunny = bunches(garden).count(bunch => (bunch.at.x - 480.0) * F64(sun) > 0.0)
  expect sunny >= 3 and sunny > 2 * (bunches(garden).size - sunny)
  expect bunches(garden).all(bunch => is_lit(garden.vines.stems, bunch.at, sun, garden.leaf_size))
}

test "vines that are planted after the first has ripened bear leaves and cones too" {
  var garden = Garden { sun: 0 }
  for x in [150.0, 375.0, 600.0, 825.0, 1050.0] {
    garden.add_wire(upright(x))
    garden.plant(shoot_at(x), vigor: 0)
    garden.finish_growing()
  }

  for stem in garden.vines.stems {
    expect stem.nodes.count(node => not node.leaves.is_empty()) >= 8
    expect stem.nodes.any(node => node.bunch is not none)
  }
}
