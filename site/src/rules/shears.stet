// Carrying out a job: snipping a vine, pulling one up, or taking down a wire.
import ./garden { Garden }
import ./jobs { Job }
import ./side_shoots { are_side_shoots, bud_below, side_shoot }
import ./stem { Place, Stem }
import ./sweep { Sweep }
import ./tips
import ./vines { Vines, root_of }

// Whether `now` is a stem cut back to `size` points. A stump that has lost its wire searches again.
spec fn is_cut_back(job: Job, was: Stem, size: Size, now: Stem) -> Bool {
  stump = was.cut_to(size)
  if job is :take_down(_) and 0 < size < was.point_count() {
    identical(now, Stem { ..stump, tip: now.tip })
      and now.tip is :searching(search)
      and search.sweep.leaving is none
  } else if job is :take_down(_) and size == 0 {
    identical(now, Stem { ..stump, parent: now.parent })
  } else {
    identical(now, stump)
  }
}

spec fn marks_standing_buds(was: Vines, now: Vines) -> Bool {
  now.stems.size == was.stems.size
    and every index, stem in was.stems { now.stems[index].parent == now.standing(stem.parent) }
}

spec fn is_let_go(vines: Vines, wire: Size) -> Bool {
  every stem in vines.stems {
    every node in stem.nodes { node.grip?.wire != wire }
  }
}

pub fn carry_out(job: Job, edit garden: Garden) {
  require job.fits(garden.vines)
  spec was = old garden.vines

  // Each stem is left with just the points that the preview spared.
  claim garden.vines.stems.size >= was.stems.size
  claim every index, size in job.kept(was) {
    is_cut_back(job, was.stems[index], size, garden.vines.stems[index])
  }

  claim identical(garden, Garden {
    ..old garden,
    vines: garden.vines,
    wires: garden.wires,
    ripened: 0,
    is_worked: true,
  })

  // Only a snip adds anything.
  claim if job is :snip(cut) {
    are_side_shoots(garden.vines.stems[was.stems.size..], was, bud_below(was, cut))
  } else {
    garden.vines.stems.size == was.stems.size
  }

  claim garden.wires.size == old garden.wires.size
  claim every index, wire in garden.wires {
    if job is :take_down(gone) and gone == index {
      wire.beads.is_empty()
    } else {
      identical(wire, (old garden.wires)[index])
    }
  }

  // Stumps will regrow, so a bud that's lost is forgotten, and any other stays used.
  claim if job is :take_down(_) { marks_standing_buds(was, garden.vines) }

  // No vine is left holding a wire that's gone, and shears never reach a second plant.
  claim if job is :take_down(wire) { is_let_go(garden.vines, wire) }
  claim if job is :snip(place) | :pull_up(place) {
    every index, stem in was.stems {
      root_of(was.stems, index) == root_of(was.stems, place.stem)
        or identical(garden.vines.stems[index], stem)
    }
  }

  // No stem is cut down to a single point, which would be counted though it can't be seen.
  claim every index, stem in garden.vines.stems {
    stem.point_count() != 1 or index < was.stems.size and was.stems[index].point_count() == 1
  }

  match job {
    :snip(cut) => snip(edit garden.vines, cut)
    :pull_up(root) => garden.vines.prune(root)
    :take_down(wire) => take_down(edit garden, wire)
  }

  // Light may now reach joints that were in the shade.
  garden.ripened = 0
  garden.is_worked = true
}

fn snip(edit vines: Vines, cut: Place) {
  require vines.is_drawn(cut)

  // Apart from the pruning, a snip only adds side shoots, and those grow from below the cut.
  claim every index, size in (old vines).kept_by(cut) {
    identical(vines.stems[index], (old vines).stems[index].cut_to(size))
  }

  claim are_side_shoots(vines.stems[(old vines).stems.size..], old vines, bud_below(old vines, cut))

  woken = bud_below(vines, cut)
  vines.prune(cut)
  bud = woken else return
  vines.add(side_shoot(vines, bud, -1.0))
  vines.add(side_shoot(vines, bud, 1.0))
}

// The stems that held the wire go back to searching from where they found it.
fn take_down(edit garden: Garden, wire: Size) {
  spec was = old garden.vines
  claim garden.vines.stems.size == was.stems.size
  claim every index, size in Job.take_down(wire).kept(was) {
    is_cut_back(:take_down(wire), was.stems[index], size, garden.vines.stems[index])
  }

  claim identical(garden, Garden { ..old garden, vines: garden.vines, wires: garden.wires })
  claim is_let_go(garden.vines, wire) and marks_standing_buds(was, garden.vines)
  claim garden.wires.size == old garden.wires.size
  claim every index, strung in garden.wires {
    if index == wire {
      strung.beads.is_empty()
    } else {
      identical(strung, (old garden.wires)[index])
    }
  }

  sizes = garden.vines.stems.map(stem => stem.point_count())
  kept = Job.take_down(wire).kept(garden.vines)
  garden.vines.cut_to(kept)
  for index, size in kept {
    invariant is_let_go(garden.vines, wire)
    invariant every done in 0..index {
      is_cut_back(:take_down(wire), was.stems[done], kept[done], garden.vines.stems[done])
    }

    invariant every later in index..kept.size {
      identical(garden.vines.stems[later], was.stems[later].cut_to(kept[later]))
    }

    if not 0 < size < sizes[index] { continue }
    heading = garden.vines.stems[index].heading_at(size - 1)
    garden.vines.extend(index, [], tips.search(Sweep { heading, swing: 0.0 }, 0))
  }

  garden.vines.forget_lost_buds()

  // An empty wire stays in the list, so that the others keep their numbers.
  garden.wires[wire].beads.clear()
}
