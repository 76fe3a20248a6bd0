// What a garden has in it.
import ./garden { Garden }
import ./stem { Stem }

// A plant counts as one vine, however many side shoots it has.
pub data Tally {
  wires: Int = 0,
  vines: Int = 0,
  side_shoots: Int = 0,
  // Vines that have stopped without ever finding a wire.
  stranded: Int = 0,
  leaves: Int = 0,
  cones: Int = 0,
}

pub fn Tally.new(garden: Garden) -> Tally {
  var tally = Tally { wires: garden.wires.count(wire => not wire.beads.is_empty()) }
  for stem in garden.vines.stems {
    if stem.nodes.is_empty() { continue }
    if stem.parent is none { tally.vines += 1 } else { tally.side_shoots += 1 }
    if is_stranded(stem) { tally.stranded += 1 }
    for node in stem.nodes {
      tally.leaves += node.leaves.size
      if node.bunch is some(bunch) { tally.cones += bunch.count }
    }
  }

  tally
}

fn is_stranded(stem: Stem) -> Bool {
  stem.parent is none and stem.tip is :dozing(_) and stem.nodes.all(node => node.grip is none)
}
