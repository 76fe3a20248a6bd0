import ./point { Point }

fn bare_stem(size: Size, parent: Place?) -> Stem {
  Stem {
    parent,
    nodes: List.filled_by(size, i => Node { at: Point(F64(i), 0.0) }),
    tip: :curling(1),
  }
}

// Stem 0 has side shoots 1 and 2, and shoot 2 has shoot 4. Stem 3 is another plant.
fn family() -> Vines {
  var vines = Vines()
  vines.add(bare_stem(20, none))
  vines.add(bare_stem(8, Place { stem: 0, node: 5 }))
  vines.add(bare_stem(9, Place { stem: 0, node: 12 }))
  vines.add(bare_stem(30, none))
  vines.add(bare_stem(7, Place { stem: 2, node: 3 }))
  vines
}

fn sizes_after(stem: Size, node: Size) -> List<Int> {
  var vines = family()
  vines.prune(Place { stem, node })
  vines.stems.map(it => Int(it.nodes.size))
}

test "a cut takes the side shoots beyond it, and theirs" {
  expect sizes_after(0, 13) == [13, 8, 9, 30, 7]
  expect sizes_after(0, 12) == [12, 8, 0, 30, 0]
}

test "a cut on a side shoot leaves its parent and its siblings" {
  expect sizes_after(2, 2) == [20, 8, 2, 30, 0]
}

test "a cut at the root takes one whole plant" { expect sizes_after(0, 0) == [0, 0, 0, 30, 0] }
