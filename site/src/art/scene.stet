// Turns a garden into marks.
import ../rules/chance { chance }
import ../rules/garden { Garden, ticks_to_unfold }
import ../rules/jobs { Job }
import ../rules/point { Point, down, toward }
import ../rules/stem { Bunch, Leaf, Stem }
import ../rules/wire { Wire }
import ./label { Label }
import ./mark { Figure, Mark, Shade, Stamp, Strand }
import ./paper { Backing }

// The wires go between `behind` and `in_front`.
type Layers {
  leaves: List<Mark> = [],
  behind: List<Mark> = [],
  in_front: List<Mark> = [],
  cones: List<Mark> = [],
}

pub fn whole(garden: Garden) -> List<Mark> {
  var layers = Layers {}
  for index, stem in garden.vines.stems { layers.add_stem(stem, index, 0, garden.clock) }
  layers.stacked(garden.wires.flat_map(wire => strung(wire)))
}

pub fn unlettered(garden: Garden, backing: Backing) -> List<Mark> {
  var marks: List<Mark> = if backing == :paper { label.rule() } else { [] }
  marks.append(whole(garden))
  marks
}

pub fn labeled(garden: Garden, printed: Label, backing: Backing) -> List<Mark> {
  var marks = unlettered(garden, backing)
  marks.append(printed.words(garden.words_at))
  marks
}

// Just what a job would take away.
pub fn taken_by(job: Job, garden: Garden) -> List<Mark> {
  var layers = Layers {}
  for index, kept in job.kept(garden.vines) {
    layers.add_stem(garden.vines.stems[index], index, kept, garden.clock)
  }

  layers.stacked(if job is :take_down(wire) { strung(garden.wires[wire]) } else { [] })
}

pub fn strung(wire: Wire) -> List<Mark> {
  [first, .., last] = wire.beads else return []
  [
    :strand(Strand { points: wire.beads, width: 3.2, ink: :twine }),
    :stamp(Stamp { figure: :peg, at: first, size: 9.0 }),
    :stamp(Stamp { figure: :peg, at: last, size: 9.0 }),
  ]
}

fn Layers.stacked(take self, take wires: List<Mark>) -> List<Mark> {
  Layers { leaves, behind, in_front, cones } = take self
  var marks = leaves
  marks.append(behind)
  marks.append(wires)
  marks.append(in_front)
  marks.append(cones)
  marks
}

// Adds what a stem has from the point `first` onward.
fn Layers.add_stem(edit self, stem: Stem, index: Int, first: Size, clock: Int) {
  if first >= stem.point_count() { return }
  @add_bine(stem, first)
  for i in first..stem.nodes.size {
    node = stem.nodes[i]
    for side, leaf in node.leaves { @add_leaf(leaf, node.at, chance(i, index, side), clock) }
    if node.bunch is some(bunch) { @add_bunch(bunch, node.at, clock) }
  }
}

// The stem is broken into a strand for each pass in front of its wire or behind it. They meet
// halfway between two nodes, where the coil is furthest out to the side.
fn Layers.add_bine(edit self, stem: Stem, first: Size) {
  points = stem.points()
  var run: List<Point> = [points[max(first - 1, 0)]]
  for i in max(first, 1)..points.size {
    run.push(points[i])
    is_last = i == points.size - 1

    // A long run is broken too, so that it can taper.
    if not is_last and is_behind(stem, i) == is_behind(stem, i + 1) and run.size < 8 { continue }
    end = if is_last { points[i] } else { points[i].mix(points[i + 1], 0.5) }
    run.push(end)
    width = min(1.5 + 0.27 * F64(points.size - i).sqrt(), 3.7)
    if is_behind(stem, i) {
      @behind.push(:strand(Strand { points: run, width, ink: :stem_behind }))
    } else {
      @in_front.push(:strand(Strand { points: run, width, ink: :stem }))
    }

    run = [end]
  }

  if stem.tip is not :resting and points is [.., before, tip] {
    @in_front.push(:stamp(Stamp {
      figure: :bud,
      at: tip,
      angle: (tip - before).angle(),
      size: 13.0,
    }))
  }
}

fn is_behind(stem: Stem, node: Int) -> Bool {
  stem.nodes.get(node)?.grip is some(grip) and not grip.is_in_front()
}

// How far something has grown, from 0 to 1. It starts fast and eases off.
fn unfolded(born: Int, clock: Int) -> F64 {
  left = 1.0 - (F64(clock - born) / F64(ticks_to_unfold)).clamp(0.0, 1.0)
  1.0 - left * left
}

fn Layers.add_leaf(edit self, leaf: Leaf, joint: Point, luck: F64, clock: Int) {
  growth = unfolded(leaf.born, clock)
  angle = leaf.first_angle + (leaf.angle - leaf.first_angle) * growth * growth
  stalk = leaf.stalk * growth
  foot = joint + toward(angle) * stalk
  bend = joint + toward(leaf.first_angle) * (stalk / 2.0)
  shade: Shade = if leaf.size < 22.0 and luck > 0.3 or luck > 0.75 {
    :light
  } else if luck > 0.35 {
    :middling
  } else {
    :dark
  }

  figure = Figure.leaf(leaf.size > 29.0, shade)
  @leaves.push(:strand(Strand {
    points: [joint, bend, foot],
    width: 1.7,
    ink: :stem_behind,
    is_outlined: false,
  }))

  @leaves.push(:stamp(Stamp { figure, at: foot, angle, size: leaf.size * growth }))
}

// Each cone has its own stalk. The first hangs lowest, in front of the others, which splay out.
fn Layers.add_bunch(edit self, bunch: Bunch, joint: Point, clock: Int) {
  growth = unfolded(bunch.born, clock)
  outward = (bunch.at.x - joint.x).sign()
  for cone in reverse 0..bunch.count {
    (aside, share) = [(0.0, 1.0), (0.4, 0.85), (-0.36, 0.72)][cone]
    at = joint.mix(bunch.at + Point(outward * aside, -aside.abs()) * bunch.size, growth)
    arch = Point(joint.mix(at, 0.75).x, at.y - 0.45 * bunch.size * growth)
    angle = down - outward * (0.08 + 1.3 * aside)
    @leaves.push(:strand(Strand { points: [joint, arch, at], width: 0.9, ink: :stem }))
    @cones.push(:stamp(Stamp { figure: :cone, at, angle, size: bunch.size * share * growth }))
  }
}
