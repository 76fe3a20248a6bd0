import ./tips { wound_beads }

// The most beads that are left bare on any one wire.
fn barest_wire(take garden: Garden) -> Int {
  while garden.season() == :climbing { garden.tick() }
  var most = 0
  for index, wire in garden.wires {
    most = max(most, wire.beads.size - wound_beads(garden.vines.stems, index).size)
  }

  most
}

const letters = "ABCDEFGHIJKLMNOPQRSTUVWXYZ0123456789&-'"

test "every stroke of every letter is climbed, large or small" {
  var missed = List<Text>()
  for letter in letters.chars {
    for name in ["{letter}", "HH{letter}{letter}{letter}HHHHH"] {
      if barest_wire(spell(name)) > 9 { missed.push(name) }
    }
  }

  expect missed == []
}

// Small letters are crowded, so their sizes are tried closer together. A shoot's first swing goes
// by its number, so the two copies of a letter start differently.
test "every stroke of every letter is climbed at any height" {
  set_time_limit(120s)
  var missed = List<(Char, F64)>()
  for letter in letters.chars {
    var height = least_height
    while height <= 380.0 {
      var garden = Garden {}
      string_line(edit garden, "{letter}{letter}", 100.0, height)
      if barest_wire(garden) > 9 { missed.push((letter, height.round())) }
      height *= 1.05
    }
  }

  expect missed == []
}

test "a name is in the middle of the sheet" {
  beads = spell("home").wires.flat_map(wire => wire.beads.map(bead => bead.x))
  expect beads.min()?.round() == 120.0 and beads.max()?.round() == 1080.0
}

expect best_lines(["OLD", "TOM", "BREWERY"]) == ["OLD TOM", "BREWERY"]
expect best_lines(["A", "B"]) == ["A B"]
expect spell("  ") fails Refusal.blank
expect spell("Zoë") fails Refusal.no_shape('ë')
expect spell("Wolfeschlegelstein") fails Refusal.too_long
expect barest_wire(spell("Oktoberfest")) <= 9
