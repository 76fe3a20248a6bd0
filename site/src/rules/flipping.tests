import json
import ./cones
import ./frames { Frame }
import ./helpers { Chores, Spot, at, bunches, work, young_tangle }
import ./path
import ./picking
import ./tally { Tally }

// Every wire and every stem, as it's drawn.
fn courses(garden: Garden) -> List<List<Point>> {
  garden.wires.map(wire => wire.beads) + garden.vines.stems.map(stem => stem.points())
}

fn expect_opposite(garden: Garden, other: Garden) {
  (lines, others) = (courses(garden), courses(other))
  expect lines.map(line => line.size) == others.map(line => line.size)
  for i, line in lines {
    expect path.length(line).is_near(path.length(others[i]), 1e-6)
    for n, it in line {
      expect others[i][n].distance(Point(1200.0 - it.x, it.y)) < 1e-6
    }
  }
}

// All that's saved of a garden, so that no field is overlooked. They may differ only by rounding.
fn expect_alike(garden: Garden, other: Garden) {
  (fields, others) = (fields_of(garden), fields_of(other))
  expect fields.size == others.size
  for i, field in fields {
    if field.to_float() is some(number) and others[i].to_float() is some(its_twin) {
      expect number.is_near(its_twin, 1e-9)
    } else {
      expect field == others[i]
    }
  }
}

fn fields_of(garden: Garden) -> List<Text> {
  json.encode(garden).replace(":", ",").replace("}", ",").split(',').list().map(it => Text(it))
}

test "whatever has been done to a garden, a flip loses nothing, and a second puts it all back" (
  chores: Chores,
) {
  set_time_limit(120s)
  var garden = young_tangle()
  for chore in chores { chore.do(edit garden) }
  was = copy garden
  garden.flip()
  expect_opposite(was, garden)
  expect Tally(garden) == Tally(was) and garden.season() == was.season()
  expect garden.sun == -was.sun
  garden.flip()
  expect_alike(was, garden)
}

test "a flipped tip sweeps on as its mirror image would, until it dozes" (ticks: u8, aim: Spot) {
  var garden = Garden {}
  garden.plant([at((128, 128)), at(aim) + Point(0.5, 0.0)])
  for _ in 0..ticks { garden.tick() }
  var flipped = copy garden
  flipped.flip()
  while garden.vines.stems[0].tip is :searching(_) {
    garden.tick()
    flipped.tick()
  }

  expect_opposite(garden, flipped)
  expect flipped.vines.stems[0].tip is :dozing(_)
}

test "a flipped garden's cones still have their light" {
  var garden = Garden { ..young_tangle(), sun: each(-70, -40, 0, 25) }
  garden.finish_growing()
  garden.flip()
  expect not garden.is_growing() and not bunches(garden).is_empty()
  expect bunches(garden)
    .all(bunch => cones.is_lit(garden.vines.stems, bunch.at, garden.sun, garden.leaf_size))
}

test "a flipped plant has its foot, its stump and its cones in the matching places" {
  var garden = Frame.empty.planted()
  garden.plant([Point(300.0, 750.0), Point(400.0, 400.0)])
  garden.finish_growing()
  work(edit garden, picking.snip_at(garden, Point(360.0, 540.0), 16.0))
  garden.finish_growing()
  garden.flip()
  expect Tally(garden) == Tally { vines: 1, side_shoots: 2, leaves: 15, cones: 4 }
  stump = garden.vines.stems[0].points()
  expect stump[0] == Point(900.0, 750.0)
    and stump[stump.size - 1].distance(Point(841.0, 545.0)) < 1.0

  hung = bunches(garden)
  expect hung.any(bunch => bunch.count == 1 and bunch.at.distance(Point(911.0, 525.0)) < 1.0)
  expect hung.any(bunch => bunch.count == 3 and bunch.at.distance(Point(773.0, 540.0)) < 1.0)
}
