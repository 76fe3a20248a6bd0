// Snipping a vine, pulling one up, and taking down a wire.
import ./garden { Garden }
import ./side_shoots { are_side_shoots, bud_below, side_shoot }
import ./stem { Place, Stem }
import ./sweep { Sweep }
import ./tips
import ./vines { Vines, foot_bears_its_plant, is_beyond, root_of }

pub type Job = snip(Place) | pull_up(root: Place) | take_down(wire: Size)

// A cut at this point of a stem would leave just its foot, and a single point can't be seen.
pub const just_above_foot = 1

// Whether a job can be done on these vines. Only a whole plant can be pulled up.
pub fn Job.fits(self, vines: Vines) -> Bool {
  match self {
    :snip(cut) => vines.is_drawn(cut) and cut.node != just_above_foot
    :pull_up(root) =>
      vines.is_drawn(root) and root.node == 0 and vines.stems[root.stem].parent is none
    :take_down(_) => true
  }
}

// Whether a job should take a point of a stem.
spec fn Job.takes(self, stems: [Stem], stem: Int, node: Int) -> Bool {
  match self {
    :snip(cut) => is_beyond(stems, stem, node, cut)
    :pull_up(root) => root_of(stems, stem) == root.stem
    :take_down(wire) => hangs_on(stems, stem, node, wire)
  }
}

// A point hangs on a wire if the way from it down to the root has a node that holds that wire.
spec fn hangs_on(stems: [Stem], stem: Int, node: Int, wire: Size) -> Bool {
  decreases stem

  if not 0 <= stem < stems.size { return false }
  if any i, below in stems[stem].nodes { i <= node and below.grip?.wire == wire } { return true }
  parent = stems[stem].parent else return false
  parent.stem < stem and hangs_on(stems, parent.stem, parent.node, wire)
}

spec fn first_hold(stem: Stem, wire: Size) -> Int? {
  stem.nodes.find_where(it => it.grip?.wire == wire)
}

spec fn lists_first_holds(vines: Vines, wire: Size, cuts: [Place], size: Int) -> Bool {
  size <= vines.stems.size
    and (every cut in cuts {
      cut.stem < size and first_hold(vines.stems[cut.stem], wire) == cut.node
    })
    and every index in 0..size {
      first_hold(vines.stems[index], wire) is none or any cut in cuts { cut.stem == index }
    }
}

proof fn hangs_beyond_a_cut(vines: Vines, wire: Size, cuts: [Place], stem: Int, node: Int) {
  decreases stem
  require lists_first_holds(vines, wire, cuts, vines.stems.size) and 0 <= stem < vines.stems.size
  claim hangs_on(vines.stems, stem, node, wire)
    == any cut in cuts { is_beyond(vines.stems, stem, node, cut) }

  if vines.stems[stem].parent is some(parent) {
    hangs_beyond_a_cut(vines, wire, cuts, parent.stem, parent.node)
  }
}

// Where the job cuts. To free a wire, each stem is cut where it first took hold of it.
fn Job.cuts(self, vines: Vines) -> List<Place> {
  claim match self {
    :snip(place) | :pull_up(place) => result == [place]
    :take_down(wire) => lists_first_holds(vines, wire, result, vines.stems.size)
  }

  match self {
    :snip(place) | :pull_up(place) => [place]
    :take_down(wire) => {
      var cuts = List<Place>()
      for index, stem in vines.stems {
        node = stem.nodes.find_where(it => it.grip?.wire == wire) else continue
        cuts.push(Place { stem: index, node })
      }

      cuts
    }
  }
}

// How many of each stem's points the job would leave.
pub fn Job.kept(self, vines: Vines) -> List<Size> {
  require @fits(vines)
  claim result.size == vines.stems.size
  claim every index, stem in vines.stems {
    result[index] <= stem.point_count() and every node in 0..stem.point_count() {
      (node >= result[index]) == @takes(vines.stems, index, node)
    }
  }

  claim if self is :snip(cut) | :pull_up(cut) { result == vines.kept_by(cut) }

  var kept = vines.stems.map(stem => stem.point_count())
  cuts = @cuts(vines)
  for done, cut in cuts {
    invariant every index, stem in vines.stems {
      kept[index] <= stem.point_count() and every node in 0..stem.point_count() {
        (node >= kept[index])
          == any earlier in cuts[..done] { is_beyond(vines.stems, index, node, earlier) }
      }
    }

    for index, size in vines.kept_by(cut) { kept[index] = min(kept[index], size) }
  }

  prove every index, stem in vines.stems {
    every node in 0..stem.point_count() {
      @takes(vines.stems, index, node)
        == any cut in cuts { is_beyond(vines.stems, index, node, cut) }
    }
  } by {
    if self is :take_down(wire) { hangs_beyond_a_cut(vines, wire, cuts, index, node) }
    if self is :pull_up(root) { foot_bears_its_plant(vines, index, node, root) }
  }

  kept
}

// Whether `now` is a stem cut back to `size` points. A stump that has lost its wire searches again.
spec fn Job.leaves(self, was: Stem, size: Size, now: Stem) -> Bool {
  stump = was.cut_to(size)
  if self is :take_down(_) and 0 < size < was.point_count() {
    identical(now, Stem { ..stump, tip: now.tip })
      and now.tip is :searching(search)
      and search.sweep.leaving is none
  } else if self is :take_down(_) and size == 0 {
    identical(now, Stem { ..stump, parent: now.parent })
  } else {
    identical(now, stump)
  }
}

spec fn marks_standing_buds(was: Vines, now: Vines) -> Bool {
  now.stems.size == was.stems.size
    and every index, stem in was.stems { now.stems[index].parent == now.standing(stem.parent) }
}

spec fn is_let_go(vines: Vines, wire: Size) -> Bool {
  every stem in vines.stems {
    every node in stem.nodes { node.grip?.wire != wire }
  }
}

pub fn Job.carry_out(self, edit garden: Garden) {
  require @fits(garden.vines)
  spec was = old garden.vines

  // Each stem is left with just the points that the preview spared.
  claim garden.vines.stems.size >= was.stems.size
  claim every index, size in @kept(was) {
    @leaves(was.stems[index], size, garden.vines.stems[index])
  }

  claim identical(garden, Garden {
    ..old garden,
    vines: garden.vines,
    wires: garden.wires,
    ripened: 0,
    is_worked: true,
  })

  // Only a snip adds anything.
  claim if self is :snip(cut) {
    are_side_shoots(garden.vines.stems[was.stems.size..], was, bud_below(was, cut))
  } else {
    garden.vines.stems.size == was.stems.size
  }

  claim garden.wires.size == old garden.wires.size
  claim every index, wire in garden.wires {
    if self is :take_down(gone) and gone == index {
      wire.beads.is_empty()
    } else {
      identical(wire, (old garden.wires)[index])
    }
  }

  // Stumps will regrow, so a bud that's lost is forgotten, and any other stays used.
  claim if self is :take_down(_) { marks_standing_buds(was, garden.vines) }

  // No vine is left holding a wire that's gone, and shears never reach a second plant.
  claim if self is :take_down(wire) { is_let_go(garden.vines, wire) }
  claim if self is :snip(place) | :pull_up(place) {
    every index, stem in was.stems {
      root_of(was.stems, index) == root_of(was.stems, place.stem)
        or identical(garden.vines.stems[index], stem)
    }
  }

  // No stem is cut down to a single point, which would be counted though it can't be seen.
  claim every index, stem in garden.vines.stems {
    stem.point_count() != 1 or index < was.stems.size and was.stems[index].point_count() == 1
  }

  match self {
    :snip(cut) => snip(edit garden.vines, cut)
    :pull_up(root) => garden.vines.prune(root)
    :take_down(wire) => take_down(edit garden, wire)
  }

  // Light may now reach joints that were in the shade.
  garden.ripened = 0
  garden.is_worked = true
}

fn snip(edit vines: Vines, cut: Place) {
  require vines.is_drawn(cut)

  // Apart from the pruning, a snip only adds side shoots, and those grow from below the cut.
  claim every index, size in (old vines).kept_by(cut) {
    identical(vines.stems[index], (old vines).stems[index].cut_to(size))
  }

  claim are_side_shoots(vines.stems[(old vines).stems.size..], old vines, bud_below(old vines, cut))

  woken = bud_below(vines, cut)
  vines.prune(cut)
  bud = woken else return
  vines.add(side_shoot(vines, bud, -1.0))
  vines.add(side_shoot(vines, bud, 1.0))
}

// The stems that held the wire go back to searching from where they found it.
fn take_down(edit garden: Garden, wire: Size) {
  spec was = old garden.vines
  claim garden.vines.stems.size == was.stems.size
  claim every index, size in Job.take_down(wire).kept(was) {
    Job.take_down(wire).leaves(was.stems[index], size, garden.vines.stems[index])
  }

  claim identical(garden, Garden { ..old garden, vines: garden.vines, wires: garden.wires })
  claim is_let_go(garden.vines, wire) and marks_standing_buds(was, garden.vines)
  claim garden.wires.size == old garden.wires.size
  claim every index, strung in garden.wires {
    if index == wire {
      strung.beads.is_empty()
    } else {
      identical(strung, (old garden.wires)[index])
    }
  }

  sizes = garden.vines.stems.map(stem => stem.point_count())
  kept = Job.take_down(wire).kept(garden.vines)
  garden.vines.cut_to(kept)
  for index, size in kept {
    invariant is_let_go(garden.vines, wire)
    invariant every done in 0..index {
      Job.take_down(wire).leaves(was.stems[done], kept[done], garden.vines.stems[done])
    }

    invariant every later in index..kept.size {
      identical(garden.vines.stems[later], was.stems[later].cut_to(kept[later]))
    }

    if not 0 < size < sizes[index] { continue }
    heading = garden.vines.stems[index].heading_at(size - 1)
    garden.vines.extend(index, [], tips.search(Sweep { heading, swing: 0.0 }, 0))
  }

  garden.vines.forget_lost_buds()

  // An empty wire stays in the list, so that the others keep their numbers.
  garden.wires[wire].beads.clear()
}
