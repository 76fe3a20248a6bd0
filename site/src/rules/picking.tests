import ./helpers { dozing_vine, one_vine, work }
import ./tally { Tally }

test "a snip on a feeler picks that point of it" {
  var garden = Garden {}
  garden.plant([Point(400.0, 700.0), Point(400.0, 630.0)])
  garden.finish_growing()
  stem = garden.vines.stems[0]
  expect snip_at(garden, stem.feeler()[17], 5.0)
    == :snip(Place { stem: 0, node: stem.nodes.size + 17 })
  expect snip_at(garden, Point(600.0, 600.0), 15.0) is none
}

test "a vine that's snipped just above its foot is no longer counted" {
  var garden = one_vine()
  work(edit garden, snip_at(garden, Point(400.0, 696.0), 15.0))
  expect Tally(garden) == Tally { wires: 2 }
}

test "a side shoot that's snipped as it sprouts is no longer counted" {
  var garden = dozing_vine()
  work(edit garden, snip_at(garden, Point(450.0, 128.0), 15.0))
  work(edit garden, snip_at(garden, garden.vines.stems[1].feeler()[0], 15.0))
  expect Tally(garden).side_shoots == 1
}
