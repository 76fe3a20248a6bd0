import ./helpers { dozing_vine, first_curve, one_vine, upright, wires_held, work }
import ./picking { snip_at }
import ./point { Point }

test "a snip wakes two side shoots, and one of them reaches the bare wire" {
  var garden = one_vine()
  work(edit garden, snip_at(garden, Point(400.0, 450.0), 15.0))
  garden.finish_growing()
  [parent, left, right] = garden.vines.stems else panic("there should be three stems")
  expect parent.nodes.all(node => node.at.y > 445.0) and parent.nodes.any(node => node.at.y < 460.0)
  expect left.parent == right.parent and not wires_held(left).has(1) and wires_held(right).has(1)
}

test "a side shoot reaches the next wire from any part of the coil" {
  var garden = one_vine()
  work(edit garden, :snip(Place { stem: 0, node: each(45, 55, 65, 75, 85, 95) }))
  garden.finish_growing()
  expect wires_held(garden.vines.stems[2]).has(1)
}

test "the side shoots of a snipped tip come from the nearest joint, even one on its feeler" {
  (node, joint) = each((90, 89), (99, 89), (100, 99), (107, 99))
  var garden = dozing_vine()
  before = first_curve(garden)
  work(edit garden, :snip(Place { stem: 0, node }))
  [stump, left, right] = garden.vines.stems else panic("there should be three stems")
  expect stump.points() == before[..node] and stump.tip is :resting
  expect left.nodes[0].at == before[joint] and right.nodes[0].at == before[joint]
}

test "a joint's buds wake only once, and a cut below the first joint wakes none" {
  var garden = one_vine()
  for node in [46, 44] { work(edit garden, :snip(Place { stem: 0, node })) }
  expect garden.vines.stems.map(stem => stem.parent?.node) == [none, 39, 39, 29, 29]
  work(edit garden, :snip(Place { stem: 0, node: 9 }))
  expect garden.vines.stems.map(stem => stem.nodes.size) == [9, 0, 0, 0, 0]
}

test "a joint that grows in place of a lost one has buds of its own" {
  var garden = one_vine()
  cut = Place { stem: 0, node: 46 }
  work(edit garden, :snip(cut))
  work(edit garden, :take_down(0))
  garden.add_wire(upright(400.0))
  garden.finish_growing()
  work(edit garden, :snip(cut))
  expect garden.vines.stems[3..].map(stem => stem.parent?.node) == [39, 39]
}

test "a joint that outlives its wire and its side shoots stays used" {
  var garden = one_vine()
  work(edit garden, :snip(Place { stem: 0, node: 25 }))
  for stem in [1, 2] { work(edit garden, :snip(Place { stem, node: 0 })) }
  garden.add_wire(upright(300.0))
  work(edit garden, :take_down(2))
  expect bud_below(garden.vines, Place { stem: 0, node: 24 })?.node == 9
}
