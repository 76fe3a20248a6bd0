// The wires and the vines together, and all that a gardener can do with them.
import json { Json }
import math { tau }
import ./chance { chance }
import ./cones { Sun }
import ./leaves { LeafSize }
import ./path
import ./point { Point }
import ./stem { Leaf, Node, Place, Stem, is_joint }
import ./sweep { Sweep }
import ./tips
import ./vines { Vines }
import ./wire { Wire }

pub const ticks_per_second = 60

// How long a leaf or a cone takes to reach its full size.
pub const ticks_to_unfold = 50

// Leaves open this many nodes behind a tip that's still moving.
const bare_nodes = 14

// These keep a garden quick to draw, and small enough for a browser to store.
const most_nodes = 14_000
const most_beads = 10_000

// Where a garden has room for its label's words.
pub type WordsAt = top | middle | bottom
pub WordsAt is Json

pub data Garden is Json {
  wires: List<Wire> = [],
  vines: Vines = Vines(),
  words_at: WordsAt = :bottom,
  sun: Sun = -40,
  leaf_size: LeafSize = 38,
  clock: Size = 0,
  // Cones wait until all the leaves are out and the shade is known. Then they form from the roots
  // upward, and this is how many nodes they've passed.
  ripened: Size = 0,
  // The tick by which the newest leaf or cone has its full size.
  settles_at: Size = 0,
}

pub fn Garden.is_full(self) -> Bool { @vines.stems.sum(stem => stem.nodes.size) >= most_nodes }

pub fn Garden.has_wire_for(self, points: [Point]) -> Bool {
  path.length(points) / path.spacing <= F64(most_beads - @wires.sum(wire => wire.beads.size))
}

// A new wire sets every dozing tip sweeping again.
pub fn Garden.add_wire(edit self, points: [Point]) {
  @wires.push(Wire.along(points))
  for index in 0..@vines.stems.size {
    if @vines.stems[index].tip is :dozing(sweep) { @vines.extend(index, [], tips.search(sweep, 0)) }
  }
}

// Adds a bare stem along `points`, whose last point is its tip.
pub fn Garden.plant(edit self, points: [Point], vigor: Size = 320) {
  require not points.is_empty()

  var stem = Stem { nodes: path.evened(points).map(at => Node { at }), tip: :resting, vigor }
  heading = stem.heading_at(stem.nodes.size - 1)
  stem.tip = tips.search(Sweep { heading, swing: tau * chance(@vines.stems.size) }, 90)
  @vines.add(stem)
}

// The cones form afresh, wherever the light now falls.
pub fn Garden.move_sun(edit self, sun: Sun) {
  @sun = sun
  @vines.pick_cones()
  @ripened = 0
}

pub fn Garden.resize_leaves(edit self, size: LeafSize) {
  @leaf_size = size
  @vines.pick_cones()
  @vines.shed_leaves()
}

pub type Season = climbing | ripening | grown

pub fn Garden.season(self) -> Season {
  if @vines.stems.any(stem => stem.tip.is_moving() or stem.leafed < stem.nodes.size) {
    :climbing
  } else if @clock < @settles_at or @vines.stems.any(stem => @ripened < stem.nodes.size) {
    :ripening
  } else {
    :grown
  }
}

pub fn Garden.is_growing(self) -> Bool { @season() != :grown }

pub fn Garden.tick(edit self) {
  @clock += 1
  if @season() == :climbing {
    @ripened = 0
    for index in 0..@vines.stems.size {
      @advance_tip(index)
      @open_leaves(index)
    }
  } else {
    for _ in 0..3 { @ripen() }
  }
}

fn Garden.advance_tip(edit self, index: Size) {
  step = tips.next_step(@vines.stems[index], @vines.stems, @wires, @clock) else return
  @vines.extend(index, step.nodes, if @is_full() { :resting } else { step.tip })
}

fn Garden.open_leaves(edit self, index: Size) {
  stem = @vines.stems[index]
  waiting = stem.nodes.size - stem.leafed
  if waiting <= (if stem.tip.is_moving() { bare_nodes } else { 0 }) { return }

  place = Place { stem: index, node: stem.leafed }
  opened: List<Leaf> = if is_joint(place.node) {
    leaves.sprout(@vines.stems, @wires, place, @leaf_size, @clock)
  } else {
    []
  }

  @vines.leaf_out(index, opened)
  @settles_at = @clock + ticks_to_unfold
}

fn Garden.ripen(edit self) {
  for index in 0..@vines.stems.size {
    place = Place { stem: index, node: @ripened }
    if not is_joint(place.node) or not @vines.has(place) { continue }
    bunch = cones.form(@vines.stems, place, @sun, @leaf_size, @clock) else continue
    @vines.hang(place, bunch)
    @settles_at = @clock + ticks_to_unfold
  }

  @ripened += 1
}

pub fn Garden.finish_growing(edit self) {
  while @is_growing() { @tick() }
}
