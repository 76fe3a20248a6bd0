// The wires and the vines together, and all that a gardener can do with them.
import math { tau }
import ./chance { chance }
import ./path
import ./point { Point }
import ./stem { Node, Stem }
import ./sweep { Sweep }
import ./tips
import ./vines { Vines }
import ./wire { Wire }

pub const ticks_per_second = 60

pub data Garden { wires: List<Wire> = [], vines: Vines = Vines(), clock: Size = 0 }

// A new wire sets every dozing tip sweeping again.
pub fn Garden.add_wire(edit self, points: [Point]) {
  @wires.push(Wire.along(points))
  for index in 0..@vines.stems.size {
    if @vines.stems[index].tip is :dozing(sweep) { @vines.extend(index, [], tips.search(sweep, 0)) }
  }
}

// Adds a bare stem along `points`, whose last point is its tip.
pub fn Garden.plant(edit self, points: [Point], vigor: Size = 320) {
  var stem = Stem { nodes: path.evened(points).map(at => Node { at }), tip: :resting, vigor }
  heading = stem.heading_at(stem.nodes.size - 1)
  stem.tip = tips.search(Sweep { heading, swing: tau * chance(@vines.stems.size) }, 45)
  @vines.add(stem)
}

pub fn Garden.is_growing(self) -> Bool { @vines.stems.any(stem => stem.tip.is_moving()) }

pub fn Garden.tick(edit self) {
  @clock += 1
  for index in 0..@vines.stems.size {
    step = tips.next_step(@vines.stems[index], @vines.stems, @wires, @clock) else continue
    @vines.extend(index, step.nodes, step.tip)
  }
}

pub fn Garden.finish_growing(edit self) {
  while @is_growing() { @tick() }
}
