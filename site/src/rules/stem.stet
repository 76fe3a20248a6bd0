// One unbranched length of vine.
import json { Json }
import ./coil { Grip }
import ./point { Point, flipped_angle, up }
import ./sweep { Sweep }

// A leaf opens at `first_angle`, and turns to `angle` as it grows. `born` is by the garden's clock.
pub data Leaf is Json { first_angle: F64, angle: F64, stalk: F64, size: F64, born: Size }

pub type ConeCount = Int where 1 <= it <= 3

// A few cones, which hang from the point `at`.
pub data Bunch is Json { at: Point, size: F64, count: ConeCount, born: Size }

// A point of a stem. It has a grip if it's wound round a wire.
pub data Node is Json {
  at: Point,
  grip: Grip? = none,
  leaves: List<Leaf> = [],
  bunch: Bunch? = none,
}

// Leaves, cones and side shoots all grow from joints.
pub fn is_joint(node: Int) -> Bool { node % 10 == 9 }

// A node, by its stem's number and how far along that stem it is. The count goes on past the last
// node, along the feeler.
pub data Place is Json { stem: Size, node: Size }

// A search may add `stretch` more nodes to its stem. When its sweep is `dozes_at` ticks old it has
// felt all that it can reach, and it dozes until there's a new wire.
pub data Search is Json { sweep: Sweep, stretch: Size, dozes_at: Size }

pub type Tip = searching(Search) | dozing(Sweep) | winding | curling(left: Size) | resting
pub Tip is Json

pub fn Tip.is_moving(self) -> Bool { self is :searching(_) | :winding | :curling(_) }

fn Tip.sweep(self) -> Sweep? {
  match self {
    :searching(search) => search.sweep
    :dozing(sweep) => sweep
    :winding | :curling(_) | :resting => none
  }
}

// A side shoot has a parent. A stem that has more nodes than its `vigor` goes on to the end of its
// wire, but doesn't look for another. Its first `leafed` nodes have had their chance of leaves.
pub data Stem is Json {
  parent: Place? = none,
  nodes: List<Node>,
  tip: Tip,
  vigor: Size = 0,
  leafed: Size = 0,
}

// Wherever two nodes in a row hold a wire, the second is the very next step of the coil.
pub fn is_wound_right(nodes: [Node]) -> Bool {
  every i in 1..nodes.size { may_follow(nodes[i - 1], nodes[i]) }
}

pub fn may_follow(before: Node, after: Node) -> Bool {
  if before.grip is some(first) and after.grip is some(second) {
    second.follows(first)
  } else {
    true
  }
}

// A tip that's moving grows from its stem's last node, which for a winding tip has to hold a wire.
pub fn can_grow_from(last: Node?, tip: Tip) -> Bool {
  if tip is :winding { last?.grip is not none } else { tip is :resting or last is not none }
}

// Whether a stem still has all the nodes that it had, where they lay and holding what they held,
// with any cones and any leaves that had opened.
pub spec fn keeps_growth(was: Stem, now: Stem) -> Bool {
  now.parent == was.parent
    and now.leafed >= was.leafed
    and now.nodes.size >= was.nodes.size
    and every i, node in was.nodes {
      lies_as(now.nodes[i], node)
        and (i >= was.leafed or identical(now.nodes[i].leaves, node.leaves))
        and (node.bunch is none or identical(now.nodes[i].bunch, node.bunch))
    }
}

pub spec fn lies_as(node: Node, other: Node) -> Bool {
  identical(node.at, other.at) and node.grip == other.grip
}

// Whether two stems differ in nothing but their leaves and cones.
pub spec fn has_same_course(was: Stem, now: Stem) -> Bool {
  identical(now, Stem { ..was, nodes: now.nodes, leafed: now.leafed })
    and now.nodes.size == was.nodes.size
    and every i, node in was.nodes { lies_as(now.nodes[i], node) }
}

// The way that the stem points at a node.
pub fn Stem.heading_at(self, node: Int) -> F64 {
  if @nodes.size < 2 { return up }
  (@nodes[min(node + 2, @nodes.size - 1)].at - @nodes[max(node - 2, 0)].at).angle()
}

// The soft end of the stem, if it has one.
pub fn Stem.feeler(self) -> List<Point> {
  end = @nodes.last() else return []
  sweep = @tip.sweep() else return []
  sweep.feeler(end.at)
}

// All the points that the stem is drawn through: its nodes, and then its feeler.
pub fn Stem.points(self) -> List<Point> { @nodes.map(node => node.at) + @feeler() }

pub fn Stem.point_count(self) -> Size {
  claim result == @points().size

  if @nodes.is_empty() { return 0 }
  @nodes.size + (@tip.sweep()?.feeler_size() else 0)
}

// The stem with no more than `size` points. If that takes off its tip, it grows no further, and
// what's left of its feeler firms up as it lies.
pub fn Stem.cut_to(self, size: Size) -> Stem {
  claim identical(result.points()[..], @points()[..min(size, @point_count())])
  claim every node in 0..min(size, @nodes.size) { identical(result.nodes[node], @nodes[node]) }
  claim every node in @nodes.size..result.nodes.size {
    identical(result.nodes[node], Node { at: result.nodes[node].at })
  }

  // Leaves that have opened don't open again, and what firms up has yet to have its turn.
  claim if size >= @point_count() {
    identical(result, self)
  } else {
    result.nodes.size == size and identical(result, Stem {
      ..self,
      nodes: result.nodes,
      tip: :resting,
      leafed: min(@leafed, size),
    })
  }

  if size >= @point_count() { return self }
  nodes = @nodes + @feeler().map(at => Node { at })
  Stem { ..self, nodes: nodes[..size], tip: :resting, leafed: min(@leafed, size) }
}

// The same stem on the other side of the sheet, with all that grows on it.
pub fn Stem.flipped(self) -> Stem {
  Stem { ..self, nodes: @nodes.map(node => node.flipped()), tip: @tip.flipped() }
}

// The leaves keep their order, which their colors go by.
fn Node.flipped(self) -> Node {
  Node {
    at: @at.flipped(),
    grip: @grip?.flipped(),
    leaves: @leaves.map(leaf => leaf.flipped()),
    bunch: @bunch.map(bunch => Bunch { ..bunch, at: bunch.at.flipped() }),
  }
}

fn Leaf.flipped(self) -> Leaf {
  Leaf { ..self, first_angle: flipped_angle(@first_angle), angle: flipped_angle(@angle) }
}

fn Tip.flipped(self) -> Tip {
  match self {
    :searching(search) => :searching(Search { ..search, sweep: search.sweep.flipped() })
    :dozing(sweep) => :dozing(sweep.flipped())
    :winding | :curling(_) | :resting => self
  }
}
