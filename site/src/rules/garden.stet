// The wires and the vines together, and all that a gardener can do with them.
import json { Json }
import math { tau }
import ./chance { chance }
import ./cones { Sun }
import ./flipping { is_flip_of }
import ./growing { is_due }
import ./leaves { LeafSize }
import ./path
import ./point { Point }
import ./stem { Leaf, Node, Place, Stem, has_same_course, is_joint, keeps_growth }
import ./sweep { Sweep }
import ./tips
import ./vines { Vines, differ_only_at }
import ./wire { Wire }

pub const ticks_per_second = 60

// How long a leaf or a cone takes to reach its full size.
pub const ticks_to_unfold = 50

// Leaves open this many nodes behind a tip that's still moving.
const bare_nodes = 14

// These keep a garden quick to draw, and small enough for a browser to store.
const most_nodes = 14_000
const most_beads = 10_000

// Where a garden has room for its label's words.
pub type WordsAt = top | middle | bottom
pub WordsAt is Json

pub data Garden is Json {
  wires: List<Wire> = [],
  vines: Vines = Vines(),
  words_at: WordsAt = :bottom,
  sun: Sun = -40,
  leaf_size: LeafSize = 38,
  clock: Size = 0,
  // Cones wait until all the leaves are out and the shade is known. Then they form from the roots
  // upward, and this is how many nodes they've passed.
  ripened: Size = 0,
  // The tick by which the newest leaf or cone has its full size.
  settles_at: Size = 0,
  // Whether anyone has strung, planted, snipped or removed anything here by hand. A garden that was
  // saved without this field may have been worked, so it counts as if it was.
  is_worked: Bool = true,
}

// What has been removed leaves an empty wire or stem behind.
spec fn has_no_wire_or_vine(garden: Garden) -> Bool {
  (every wire in garden.wires { wire.beads.is_empty() })
    and every stem in garden.vines.stems { stem.point_count() == 0 }
}

pub fn Garden.is_bare(self) -> Bool {
  claim result == has_no_wire_or_vine(self)

  @wires.all(wire => wire.beads.is_empty()) and @vines.stems.all(stem => stem.nodes.is_empty())
}

// Whether there's work by hand to lose.
pub fn Garden.is_drawing(self) -> Bool {
  claim result == (@is_worked and not has_no_wire_or_vine(self))

  @is_worked and not @is_bare()
}

pub fn Garden.is_full(self) -> Bool { @vines.stems.sum(stem => stem.nodes.size) >= most_nodes }

spec fn node_count(stems: [Stem]) -> Int { stems.sum(stem => stem.nodes.size) }

pub fn Garden.has_wire_for(self, points: [Point]) -> Bool {
  path.length(points) / path.spacing <= F64(most_beads - @wires.sum(wire => wire.beads.size))
}

// A dozing tip sweeps on from the pose that it was in, and nothing else changes.
spec fn is_woken(was: Stem, now: Stem) -> Bool {
  :dozing(sweep) = was.tip else return identical(now, was)
  identical(now, Stem { ..was, tip: now.tip })
    and now.tip is :searching(search)
    and identical(search.sweep, sweep)
}

// A new wire sets every dozing tip sweeping again.
pub fn Garden.add_wire(edit self, points: [Point]) {
  claim @is_worked and identical(@wires, old @wires + [Wire.along(points)])
  claim @vines.stems.size == old @vines.stems.size
  claim every index, was in old @vines.stems { is_woken(was, @vines.stems[index]) }

  @is_worked = true
  @wires.push(Wire.along(points))
  for index in 0..@vines.stems.size {
    if @vines.stems[index].tip is :dozing(sweep) { @vines.extend(index, [], tips.search(sweep, 0)) }
  }
}

// Adds a bare stem along `points`, whose last point is its tip.
pub fn Garden.plant(edit self, points: [Point], vigor: Size = 320) {
  require not points.is_empty()
  claim @is_worked and identical(@wires, old @wires)
  claim @vines.stems is [.., planted]
    and planted.parent is none
    and planted.tip is :searching(search)
    and search.sweep.leaving is none

  claim identical(@vines.stems[..@vines.stems.size - 1], (old @vines.stems)[..])

  var stem = Stem { nodes: path.evened(points).map(at => Node { at }), tip: :resting, vigor }
  heading = stem.heading_at(stem.nodes.size - 1)
  swing = tau * chance(@vines.stems.size)
  stem.tip = tips.search(Sweep { heading, swing }, tips.planted_stretch)
  @vines.add(stem)
  @is_worked = true
}

spec fn keeps_every_course(was: Garden, now: Garden) -> Bool {
  identical(now.wires, was.wires)
    and now.vines.stems.size == was.vines.stems.size
    and every index, stem in was.vines.stems { has_same_course(stem, now.vines.stems[index]) }
}

// The cones form afresh, wherever the light now falls.
pub fn Garden.move_sun(edit self, sun: Sun) {
  claim identical(self, Garden { ..old self, vines: @vines, sun, ripened: 0 })
  claim keeps_every_course(old self, self)
  claim every index, was in old @vines.stems {
    @vines.stems[index].leafed == was.leafed and every i, node in was.nodes {
      identical(@vines.stems[index].nodes[i], Node { ..node, bunch: none })
    }
  }

  @sun = sun
  @vines.pick_cones()
  @ripened = 0
}

pub fn Garden.resize_leaves(edit self, size: LeafSize) {
  claim identical(self, Garden { ..old self, vines: @vines, leaf_size: size })
  claim keeps_every_course(old self, self)
  claim every stem in @vines.stems {
    stem.leafed == 0 and every node in stem.nodes { node.leaves.is_empty() and node.bunch is none }
  }

  @leaf_size = size
  @vines.pick_cones()
  @vines.shed_leaves()
}

// Turns the garden left to right. The sun goes too, so the cones keep the light that they had.
pub fn Garden.flip(edit self) {
  claim is_flip_of(old self, self)
  claim @season() == (old self).season()

  @wires = @wires.map(wire => wire.flipped())
  @vines.flip()
  @sun = -@sun
}

pub type Season = climbing | ripening | grown

pub fn Garden.season(self) -> Season {
  if @vines.stems.any(stem => stem.tip.is_moving() or stem.leafed < stem.nodes.size) {
    :climbing
  } else if @clock < @settles_at or @vines.stems.any(stem => @ripened < stem.nodes.size) {
    :ripening
  } else {
    :grown
  }
}

pub fn Garden.is_growing(self) -> Bool { @season() != :grown }

// Whether a stem's tip has had its turn in a tick, and done as the rules ask.
spec fn took_its_turn(was: Stem, now: Stem, wires: [Wire], clock: Int) -> Bool {
  now.nodes.size >= was.nodes.size
    and is_due(was, wires, clock, now.nodes[was.nodes.size..], now.tip)
}

// Whether a stem that has stopped is still drawn through all the points that it had.
spec fn stops_as_it_lay(was: Stem, now: Stem) -> Bool {
  now.tip is not :resting
    or now.nodes.size >= was.point_count()
      and every i, at in was.feeler() { identical(now.nodes[was.nodes.size + i].at, at) }
}

// Whether the wires and the stems are the same ones, and no stem has lost anything. Growing isn't
// work by hand.
spec fn has_only_grown(was: Garden, now: Garden) -> Bool {
  identical(now.wires, was.wires)
    and now.is_worked == was.is_worked
    and now.vines.stems.size == was.vines.stems.size
    and every index, stem in was.vines.stems { keeps_growth(stem, now.vines.stems[index]) }
}

pub fn Garden.tick(edit self) {
  claim @clock == old @clock + 1 and has_only_grown(old self, self)

  // Until the garden is full, every tip takes its turn, once in each tick.
  claim node_count(@vines.stems) >= most_nodes or every index, was in old @vines.stems {
    took_its_turn(was, @vines.stems[index], @wires, @clock)
  }

  // Full or not, no tip vanishes as it stops.
  claim every index, was in old @vines.stems { stops_as_it_lay(was, @vines.stems[index]) }

  claim before Vines.hang(vines, _, bunch) {
    cones.is_lit(vines.stems, bunch.at, old @sun, old @leaf_size)
  }

  @clock += 1
  if @season() == :climbing {
    @ripened = 0
    for index in 0..@vines.stems.size {
      invariant every later in index..@vines.stems.size {
        identical(@vines.stems[later], (old @vines.stems)[later])
      }

      invariant node_count(@vines.stems) >= most_nodes or every done in 0..index {
        took_its_turn((old @vines.stems)[done], @vines.stems[done], @wires, @clock)
      }

      @advance_tip(index)
      spec advanced = @vines.stems[index]
      @open_leaves(index)
      proof leaves_change_no_turn(
        (old @vines.stems)[index],
        advanced,
        @vines.stems[index],
        @wires,
        @clock,
      )
    }
  } else {
    for _ in 0..3 { @ripen() }
  }
}

proof fn leaves_change_no_turn(was: Stem, bare: Stem, leafy: Stem, wires: [Wire], clock: Int) {
  require has_same_course(bare, leafy)
  claim if took_its_turn(was, bare, wires, clock) { took_its_turn(was, leafy, wires, clock) }
}

fn Garden.advance_tip(edit self, index: Size) {
  require index < @vines.stems.size
  claim identical(self, Garden { ..old self, vines: @vines })
  claim differ_only_at(old @vines.stems, @vines.stems, index)
  claim keeps_growth((old @vines.stems)[index], @vines.stems[index])
  claim stops_as_it_lay((old @vines.stems)[index], @vines.stems[index])
  claim node_count(@vines.stems) >= node_count(old @vines.stems)
  claim node_count(@vines.stems) >= most_nodes
    or took_its_turn((old @vines.stems)[index], @vines.stems[index], @wires, @clock)

  step = tips.next_step(@vines.stems[index], @vines.stems, @wires, @clock) else return
  if @is_full() {
    // The tip stops for good, and any feeler firms up as it lies.
    soft = @vines.stems[index].feeler().map(at => Node { at })
    @vines.extend(index, soft, :resting)
  } else {
    @vines.extend(index, step.nodes, step.tip)
  }
}

fn Garden.open_leaves(edit self, index: Size) {
  require index < @vines.stems.size
  claim identical(self, Garden { ..old self, vines: @vines, settles_at: @settles_at })
  claim differ_only_at(old @vines.stems, @vines.stems, index)
  claim keeps_growth((old @vines.stems)[index], @vines.stems[index])
  claim has_same_course((old @vines.stems)[index], @vines.stems[index])
  claim node_count(@vines.stems) == node_count(old @vines.stems)

  stem = @vines.stems[index]
  waiting = stem.nodes.size - stem.leafed
  if waiting <= (if stem.tip.is_moving() { bare_nodes } else { 0 }) { return }

  place = Place { stem: index, node: stem.leafed }
  opened: List<Leaf> = if is_joint(place.node) {
    leaves.sprout(@vines.stems, @wires, place, @leaf_size, @clock)
  } else {
    []
  }

  @vines.leaf_out(index, opened)
  @settles_at = @clock + ticks_to_unfold
}

fn Garden.ripen(edit self) {
  claim has_only_grown(old self, self) and keeps_every_course(old self, self)

  for index in 0..@vines.stems.size {
    place = Place { stem: index, node: @ripened }
    if not is_joint(place.node) or not @vines.has(place) { continue }
    bunch = cones.form(@vines.stems, place, @sun, @leaf_size, @clock) else continue
    @vines.hang(place, bunch)
    @settles_at = @clock + ticks_to_unfold
  }

  @ripened += 1
}

pub fn Garden.finish_growing(edit self) {
  claim has_only_grown(old self, self)
  claim every stem in @vines.stems { not stem.tip.is_moving() }

  while @is_growing() { @tick() }
}
