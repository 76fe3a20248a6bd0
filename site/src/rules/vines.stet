// All of a garden's stems, and the third rule: pruning removes exactly the growth beyond the cut.
import json { Json }
import ./point { Point }
import ./stem { Bunch, Leaf, Node, Place, Stem, Tip, can_grow_from, is_wound_right, may_follow }

// A stem that's pruned away stays in the list with no nodes, so that the others keep their numbers.
pub type Vines { pub readonly stems: List<Stem> }
  claim every stem in @stems { is_wound_right(stem.nodes) }
  // No tip is stuck, which would keep the garden growing for ever.
  claim every stem in @stems { can_grow_from(stem.nodes.last(), stem.tip) }
  // Nothing hangs in the air: a side shoot grows from a node that's still there, on an older stem.
  claim every index in 0..@stems.size {
    if @stems[index].parent is some(parent) {
      parent.stem < index
        and (@stems[index].nodes.is_empty() or parent.node < @stems[parent.stem].nodes.size)
    }
  }

pub Vines is Json

pub fn Vines.new() -> Vines { Vines { stems: [] } }

pub fn Vines.has(self, place: Place) -> Bool {
  place.stem < @stems.size and place.node < @stems[place.stem].nodes.size
}

// Whether a place is on a stem, either at a node or on its feeler.
pub fn Vines.is_drawn(self, place: Place) -> Bool {
  place.stem < @stems.size and place.node < @stems[place.stem].point_count()
}

pub fn Vines.node(self, place: Place) -> read Node { @stems[place.stem].nodes[place.node] }

pub fn Vines.point(self, place: Place) -> Point { @stems[place.stem].points()[place.node] }

pub fn Vines.add(edit self, take stem: Stem) {
  require if stem.parent is some(parent) { @has(parent) }
  proved require is_wound_right(stem.nodes) and can_grow_from(stem.nodes.last(), stem.tip)
  claim identical(@stems, old @stems + [old stem])

  @stems.push(stem)
}

pub spec fn differ_only_at(before: [Stem], after: [Stem], index: Int) -> Bool {
  after.size == before.size
    and every other in 0..before.size { other == index or identical(after[other], before[other]) }
}

// Lengthens a stem, and leaves what it already had as it was.
pub fn Vines.extend(edit self, index: Size, nodes: [Node], tip: Tip) {
  require index < @stems.size and not @stems[index].nodes.is_empty()
  proved require is_wound_right(nodes) and can_grow_from((@stems[index].nodes + nodes).last(), tip)
  proved require if nodes.first() is some(first) and @stems[index].nodes.last() is some(last) {
    may_follow(last, first)
  }

  spec was = (old @stems)[index]
  claim differ_only_at(old @stems, @stems, index)
  claim identical(@stems[index].nodes[..], was.nodes + nodes)
  claim identical(@stems[index], Stem { ..was, nodes: @stems[index].nodes, tip })

  edit stem = @stems[index]
  stem.nodes.extend(nodes)
  stem.tip = tip
}

// Gives these leaves to the first node of a stem that hasn't had its turn.
pub fn Vines.leaf_out(edit self, index: Size, take leaves: List<Leaf>) {
  require index < @stems.size and @stems[index].leafed < @stems[index].nodes.size
  spec was = (old @stems)[index]
  spec node = Node { ..was.nodes[was.leafed], leaves: old leaves }
  claim differ_only_at(old @stems, @stems, index)
  claim identical(@stems[index].nodes[..], was.nodes.with_item_at(was.leafed, node))
  claim identical(@stems[index], Stem { ..was, nodes: @stems[index].nodes, leafed: was.leafed + 1 })

  edit stem = @stems[index]
  stem.nodes[stem.leafed].leaves = leaves
  stem.leafed += 1
}

pub fn Vines.hang(edit self, place: Place, bunch: Bunch) {
  require @has(place)
  spec was = (old @stems)[place.stem]
  spec node = Node { ..was.nodes[place.node], bunch }
  claim differ_only_at(old @stems, @stems, place.stem)
  claim identical(@stems[place.stem].nodes[..], was.nodes.with_item_at(place.node, node))
  claim identical(@stems[place.stem], Stem { ..was, nodes: @stems[place.stem].nodes })

  @stems[place.stem].nodes[place.node].bunch = bunch
}

pub fn Vines.pick_cones(edit self) {
  claim @stems.size == old @stems.size
  claim every index, was in old @stems {
    identical(@stems[index], Stem { ..was, nodes: @stems[index].nodes })
      and identical(@stems[index].nodes[..], was.nodes.map(it => Node { ..it, bunch: none })[..])
  }

  @stems =
    @stems.map(stem => Stem { ..stem, nodes: stem.nodes.map(it => Node { ..it, bunch: none }) })
}

pub fn Vines.shed_leaves(edit self) {
  claim @stems.size == old @stems.size
  claim every index, was in old @stems {
    identical(@stems[index], Stem { ..was, nodes: @stems[index].nodes, leafed: 0 })
      and identical(@stems[index].nodes[..], was.nodes.map(it => Node { ..it, leaves: [] })[..])
  }

  @stems = @stems.map(stem => Stem {
    ..stem,
    nodes: stem.nodes.map(it => Node { ..it, leaves: [] }),
    leafed: 0,
  })
}

pub fn Vines.flip(edit self) { @stems = @stems.map(stem => stem.flipped()) }

// The first stem of the plant that a stem is part of.
pub spec fn root_of(stems: [Stem], stem: Int) -> Int {
  decreases stem

  if not 0 <= stem < stems.size { return stem }
  parent = stems[stem].parent else return stem
  if parent.stem < stem { root_of(stems, parent.stem) } else { stem }
}

// A point is beyond a cut if the way from it down to the root leads through the cut.
pub spec fn is_beyond(stems: [Stem], stem: Int, node: Int, cut: Place) -> Bool {
  decreases stem
  claim if result {
    stem >= cut.stem and root_of(stems, stem) == root_of(stems, cut.stem)
  }

  if stem == cut.stem { return node >= cut.node }
  if not 0 <= stem < stems.size { return false }
  parent = stems[stem].parent else return false
  parent.stem < stem and is_beyond(stems, parent.stem, parent.node, cut)
}

// A cut at a plant's foot takes all of that plant, and nothing of any other.
pub proof fn foot_bears_its_plant(vines: Vines, stem: Int, node: Int, foot: Place) {
  require 0 <= stem < vines.stems.size and node >= 0
  require foot.stem < vines.stems.size and foot.node == 0 and vines.stems[foot.stem].parent is none
  claim is_beyond(vines.stems, stem, node, foot) == (root_of(vines.stems, stem) == foot.stem)
}

// How many points each stem would keep after a cut just below `cut`.
pub fn Vines.kept_by(self, cut: Place) -> List<Size> {
  require @is_drawn(cut)
  claim result.size == @stems.size
  claim every index in 0..@stems.size { keeps_exactly(@stems, index, result[index], cut) }

  // Any other stem stays whole or goes whole.
  claim every index, stem in @stems {
    if index == cut.stem {
      result[index] == cut.node
    } else {
      result[index] == 0 or result[index] == stem.point_count()
    }
  }

  var kept = List<Size>()
  for index, stem in @stems {
    // A parent comes before its side shoots, so its count is already right when they need it.
    invariant every done in 0..index { keeps_exactly(@stems, done, kept[done], cut) }

    if index == cut.stem {
      kept.push(cut.node)
    } else if stem.parent is some(parent) and parent.node >= kept[parent.stem] {
      kept.push(0)
    } else {
      kept.push(stem.point_count())
    }
  }

  kept
}

spec fn keeps_exactly(stems: [Stem], index: Int, count: Int, cut: Place) -> Bool {
  0 <= index < stems.size
    and count <= stems[index].point_count()
    and every node in 0..stems[index].point_count() {
      (node < count) == not is_beyond(stems, index, node, cut)
    }
}

pub fn Vines.prune(edit self, cut: Place) {
  require @is_drawn(cut)
  claim @stems.size == old @stems.size

  // A point goes if it's beyond the cut, and stays if it isn't, on a feeler as anywhere else.
  claim every index in 0..@stems.size {
    keeps_exactly(old @stems, index, @stems[index].point_count(), cut)
  }

  // What stays is untouched, with all that grows on it.
  claim every index in 0..@stems.size {
    @stems[index].parent == (old @stems)[index].parent
      and identical(
        @stems[index].points()[..],
        (old @stems)[index].points()[..@stems[index].point_count()],
      )
      and every node in 0..min(@stems[index].point_count(), (old @stems)[index].nodes.size) {
        identical(@stems[index].nodes[node], (old @stems)[index].nodes[node])
      }
  }

  // A stem that loses nothing keeps its tip too, and one that loses its tip stops growing.
  claim every index in 0..@stems.size {
    if @stems[index].point_count() == (old @stems)[index].point_count() {
      identical(@stems[index], (old @stems)[index])
    } else {
      @stems[index].tip is :resting
    }
  }

  claim every index, size in (old self).kept_by(cut) {
    identical(@stems[index], (old @stems)[index].cut_to(size))
  }

  @cut_to(@kept_by(cut))
}

// Leaves each stem with so many points. A side shoot can only stay if its bud does.
pub fn Vines.cut_to(edit self, kept: [Size]) {
  require kept.size == @stems.size
  proved require every index, stem in @stems {
    if stem.parent is some(bud) and kept[index] > 0 and not stem.nodes.is_empty() {
      bud.node < kept[bud.stem]
    }
  }

  claim @stems.size == kept.size
  claim every index, was in old @stems { identical(@stems[index], was.cut_to(kept[index])) }
  claim every index, stem in @stems {
    every i, node in stem.nodes {
      i < kept[index] and node.grip == (old @stems)[index].nodes.get(i)?.grip
    }
  }

  @stems = List.filled_by(@stems.size, index => @stems[index].cut_to(kept[index]))
}

// A shoot that's gone still marks its bud as used. Once the bud has gone too, it mustn't mark a
// joint that grows in the same place.
pub fn Vines.forget_lost_buds(edit self) {
  claim @stems.size == old @stems.size
  claim every index, was in old @stems {
    identical(@stems[index], Stem { ..was, parent: (old self).standing(was.parent) })
  }

  @stems = @stems.map(stem => Stem { ..stem, parent: @standing(stem.parent) })
}

// The same place, if it still has a node.
pub fn Vines.standing(self, place: Place?) -> Place? {
  claim result == if place is some(it) and @has(it) { place } else { none }

  if @has(try place) { place } else { none }
}
