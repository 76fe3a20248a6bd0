import ./garden { Garden }
import ./helpers { Spot, grown, shoot_at, tangle, upright }

test "a leaf turns away from its neighbor" {
  bud = Leaf { first_angle: 0.0, angle: 0.0, stalk: 10.0, size: 30.0, born: 0 }
  joint = Point(300.0, 300.0)
  above = Blade { middle: Point(322.0, 290.0), radius: 12.0 }
  below = Blade { middle: Point(322.0, 310.0), radius: 12.0 }
  expect fitted(bud, joint, [above])?.angle == 1.0
  expect fitted(bud, joint, [below])?.angle == -1.0
  expect fitted(bud, joint, [above, below]) is none
}

test "no two leaves take the same space, and none covers a wire" (
  wires: List<(Spot, Spot, Spot)>,
  shoots: List<(Spot, Spot)>,
  leaf_size: LeafSize,
) {
  var garden = Garden { ..tangle(wires, shoots), leaf_size }
  garden.finish_growing()
  blades = blades_near(garden.vines.stems, Point(0.0, 0.0), 9999.0)
  for i, blade in blades {
    expect blades[..i].all(
      other => other.middle.distance(blade.middle) >= other.radius + blade.radius
    )
    expect garden.wires.all(
      wire => wire.beads.all(bead => bead.distance(blade.middle) > blade.radius)
    )
  }
}

test "leaves keep inside the label's rule, and a tip that finds nothing stays on the sheet" {
  garden = grown([upright(40.0)], [shoot_at(40.0), [Point(600.0, 200.0), Point(600.0, 170.0)]])
  blades = blades_near(garden.vines.stems, Point(0.0, 0.0), 9999.0)
  expect blades.size >= 10 and blades.all(blade => blade.middle.margin() - blade.radius >= 24.0)
  expect garden.vines.stems[1].points().all(it => it.margin() > 0.0)
}
