import ./tips { wound_beads }

test "each frame is covered, bears cones and stays on the sheet" {
  var garden = each(Frame.wreath, :border, :arch, :hop_yard).planted()
  garden.finish_growing()
  stems = garden.vines.stems
  for index, wire in garden.wires {
    expect 10 * wound_beads(stems, index).size > 8 * wire.beads.size
  }

  expect stems.sum(stem => stem.nodes.count(node => node.bunch is not none)) > 10
  expect stems.all(stem => stem.nodes.all(node => node.at.margin() > 30.0))
}
