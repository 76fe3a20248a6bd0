import ./tips { wound_beads }

// The most beads that are left bare on any one wire.
fn barest_wire(name: Str) -> Int {
  var garden = spell(name)
  while garden.season() == :climbing { garden.tick() }
  var most = 0
  for index, wire in garden.wires {
    most = max(most, wire.beads.size - wound_beads(garden.vines.stems, index).size)
  }

  most
}

test "every stroke of every letter is climbed, large or small" {
  var missed = List<Text>()
  for letter in "ABCDEFGHIJKLMNOPQRSTUVWXYZ0123456789&-'".chars {
    for name in ["{letter}", "HH{letter}{letter}{letter}HHHHH"] {
      if barest_wire(name) > 9 { missed.push(name) }
    }
  }

  expect missed == []
}

test "a name is in the middle of the sheet" {
  beads = spell("home").wires.flat_map(wire => wire.beads.map(bead => bead.x))
  expect beads.min()?.round() == 120.0 and beads.max()?.round() == 1080.0
}

expect best_lines(["OLD", "TOM", "BREWERY"]) == ["OLD TOM", "BREWERY"]
expect best_lines(["A", "B"]) == ["A B"]
expect spell("  ") fails Refusal.blank
expect spell("Zoë") fails Refusal.no_shape('ë')
expect spell("Wolfeschlegelstein") fails Refusal.too_long
expect barest_wire("Oktoberfest") <= 9
