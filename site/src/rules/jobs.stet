// A job for the shears, and what it would take. The red preview and the cut both go by this.
import ./stem { Place, Stem }
import ./vines { Vines, foot_bears_its_plant, is_beyond, root_of }

pub type Job = snip(Place) | pull_up(root: Place) | take_down(wire: Size)

// A cut at this point of a stem would leave just its foot, and a single point can't be seen.
pub const just_above_foot = 1

// Whether a job can be done on these vines. Only a whole plant can be pulled up.
pub fn Job.fits(self, vines: Vines) -> Bool {
  match self {
    :snip(cut) => vines.is_drawn(cut) and cut.node != just_above_foot
    :pull_up(root) =>
      vines.is_drawn(root) and root.node == 0 and vines.stems[root.stem].parent is none
    :take_down(_) => true
  }
}

// Whether a job should take a point of a stem.
spec fn Job.takes(self, stems: [Stem], stem: Int, node: Int) -> Bool {
  match self {
    :snip(cut) => is_beyond(stems, stem, node, cut)
    :pull_up(root) => root_of(stems, stem) == root.stem
    :take_down(wire) => hangs_on(stems, stem, node, wire)
  }
}

// A point hangs on a wire if the way from it down to the root has a node that holds that wire.
spec fn hangs_on(stems: [Stem], stem: Int, node: Int, wire: Size) -> Bool {
  decreases stem

  if not 0 <= stem < stems.size { return false }
  if any i, below in stems[stem].nodes { i <= node and below.grip?.wire == wire } { return true }
  parent = stems[stem].parent else return false
  parent.stem < stem and hangs_on(stems, parent.stem, parent.node, wire)
}

// How many of each stem's points the job would leave.
pub fn Job.kept(self, vines: Vines) -> List<Size> {
  require @fits(vines)
  claim result.size == vines.stems.size
  claim every index, stem in vines.stems {
    result[index] <= stem.point_count() and every node in 0..stem.point_count() {
      (node >= result[index]) == @takes(vines.stems, index, node)
    }
  }

  claim if self is :snip(cut) | :pull_up(cut) { result == vines.kept_by(cut) }

  var kept = vines.stems.map(stem => stem.point_count())
  cuts = @cuts(vines)
  for done, cut in cuts {
    invariant every index, stem in vines.stems {
      kept[index] <= stem.point_count() and every node in 0..stem.point_count() {
        (node >= kept[index])
          == any earlier in cuts[..done] { is_beyond(vines.stems, index, node, earlier) }
      }
    }

    for index, size in vines.kept_by(cut) { kept[index] = min(kept[index], size) }
  }

  prove every index, stem in vines.stems {
    every node in 0..stem.point_count() {
      @takes(vines.stems, index, node)
        == any cut in cuts { is_beyond(vines.stems, index, node, cut) }
    }
  } by {
    if self is :take_down(wire) { hangs_beyond_a_cut(vines, wire, cuts, index, node) }
    if self is :pull_up(root) { foot_bears_its_plant(vines, index, node, root) }
  }

  kept
}

// Where the job cuts. To free a wire, each stem is cut where it first took hold of it.
fn Job.cuts(self, vines: Vines) -> List<Place> {
  claim match self {
    :snip(place) | :pull_up(place) => result == [place]
    :take_down(wire) => lists_first_holds(vines, wire, result, vines.stems.size)
  }

  match self {
    :snip(place) | :pull_up(place) => [place]
    :take_down(wire) => {
      var cuts = List<Place>()
      for index, stem in vines.stems {
        node = stem.nodes.find_where(it => it.grip?.wire == wire) else continue
        cuts.push(Place { stem: index, node })
      }

      cuts
    }
  }
}

spec fn first_hold(stem: Stem, wire: Size) -> Int? {
  stem.nodes.find_where(it => it.grip?.wire == wire)
}

spec fn lists_first_holds(vines: Vines, wire: Size, cuts: [Place], size: Int) -> Bool {
  size <= vines.stems.size
    and (every cut in cuts {
      cut.stem < size and first_hold(vines.stems[cut.stem], wire) == cut.node
    })
    and every index in 0..size {
      first_hold(vines.stems[index], wire) is none or any cut in cuts { cut.stem == index }
    }
}

proof fn hangs_beyond_a_cut(vines: Vines, wire: Size, cuts: [Place], stem: Int, node: Int) {
  decreases stem
  require lists_first_holds(vines, wire, cuts, vines.stems.size) and 0 <= stem < vines.stems.size
  claim hangs_on(vines.stems, stem, node, wire)
    == any cut in cuts { is_beyond(vines.stems, stem, node, cut) }

  if vines.stems[stem].parent is some(parent) {
    hangs_beyond_a_cut(vines, wire, cuts, parent.stem, parent.node)
  }
}
