// The two side shoots that a snip wakes below its cut.
import math { pi }
import ./stem { Node, Place, Stem, is_joint }
import ./sweep { Sweep }
import ./tips
import ./vines { Vines }

spec fn is_unused_joint(vines: Vines, place: Place) -> Bool {
  is_joint(place.node) and every stem in vines.stems { stem.parent != place }
}

// The nearest joint below a cut that has never had side shoots.
pub fn bud_below(vines: Vines, cut: Place) -> Place? {
  claim if result is some(bud) {
    bud.stem == cut.stem and bud.node < cut.node and is_unused_joint(vines, bud)
  }

  claim every node in 0..cut.node {
    if is_unused_joint(vines, Place { ..cut, node }) { result is some(bud) and node <= bud.node }
  }

  for node in reverse 0..cut.node {
    bud = Place { stem: cut.stem, node }
    if is_joint(node) and not vines.stems.any(stem => stem.parent == bud) { return bud }
  }

  none
}

// Whether these are two bare shoots that sweep from a bud, or if there's no bud, nothing.
pub spec fn are_side_shoots(shoots: [Stem], vines: Vines, woken: Place?) -> Bool {
  bud = woken else return shoots.is_empty()
  vines.is_drawn(bud) and shoots.size == 2 and every shoot in shoots {
    shoot.parent == bud
      and shoot.tip is :searching(search)
      and search.sweep.leaving == vines.stems[bud.stem].nodes.get(bud.node)?.grip
      and shoot.nodes is [foot]
      and identical(foot, Node { at: vines.point(bud) })
  }
}

// A side shoot swings outward first, so that it doesn't fall straight back on its parent's wire.
pub fn side_shoot(vines: Vines, bud: Place, side: F64) -> Stem {
  joint = vines.node(bud)

  // The parent's heading is taken over a whole turn, so that its weaving doesn't skew the shoots.
  below = vines.stems[bud.stem].nodes[max(bud.node - 12, 0)]
  sweep = Sweep {
    heading: (joint.at - below.at).angle() + side,
    swing: if side > 0.0 { 0.0 } else { pi },
    leaving: joint.grip,
  }

  tip = tips.search(sweep, tips.side_shoot_stretch)
  Stem { parent: bud, nodes: [Node { at: joint.at }], tip, vigor: 120 }
}
