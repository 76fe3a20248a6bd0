fn batch(bottles: Bottles, label_width: LabelWidth, page_size: PageSize) -> Batch {
  Batch { bottles, label_width, page_size }
}

// Each label on a page: its bottle, and its corner in millimetres.
fn corners(batch: Batch, page: Int) -> List<Text> {
  batch.labels_on(page).map(it => {
    "{it.bottle}: {(F64(it.box.left) / 60.0).to_fixed(2)}, {(F64(it.box.top) / 60.0).to_fixed(2)}"
  })
}

// A slow model of the layout, in millimetres. Labels are laid along a side, 10 from its ends and 3
// apart, until the next won't fit, and are then moved to its middle.
fn starts(size: F64, side: F64) -> List<F64> {
  var found = List<F64>(), next = 10.0
  while next + size <= side - 10.0 + 1e-9 {
    found.push(next)
    next += size + 3.0
  }

  spare = side - 10.0 - (next - 3.0)
  found.map(it => it + spare / 2.0)
}

fn grid_by_hand(width: F64, height: F64, page: (F64, F64)) -> List<[F64; 4]> {
  starts(height, page.1)
    .flat_map(top => starts(width, page.0).map(left => [left, top, width, height]))
}

test "48 labels of 90 mm are turned on A4, nine to a page" {
  brew = batch(48, 90, :a4)
  expect brew.page_count() == 6
  expect brew.grid() == Grid {
    first: Box { left: 720, top: 630, width: 60 * mm, height: 90 * mm },
    across: 3,
    down: 3,
  }

  expect corners(brew, 0)[..4]
    == ["1: 12.00, 10.50", "2: 75.00, 10.50", "3: 138.00, 10.50", "4: 12.00, 103.50"]
  expect corners(brew, 5) == ["46: 12.00, 10.50", "47: 75.00, 10.50", "48: 138.00, 10.50"]
}

test "on Letter they're upright, eight to a page, and one more starts a seventh" {
  brew = batch(48, 90, :letter)
  expect (brew.page_count(), brew.grid().across, brew.grid().down) == (6, 2, 4)
  expect not brew.grid().first.is_turned()
  expect corners(brew, 0)[0] == "1: 16.45, 15.20" and corners(brew, 5)[7] == "48: 109.45, 204.20"
  expect batch(49, 90, :letter).page_count() == 7
  expect corners(batch(49, 90, :letter), 6) == ["49: 16.45, 15.20"]
}

test "an exact fit counts, and a tie is upright" {
  (width, per_page, pages, is_turned, first) = each(
    (LabelWidth(67), 16, 1, true, "1: 11.17, 10.00"),
    (68, 10, 2, false, "1: 35.50, 29.17"),
    (100, 4, 4, false, "1: 55.00, 10.67"),
  )

  brew = batch(16, width, :a4)
  expect (brew.per_page(), brew.page_count()) == (per_page, pages)
  expect brew.grid().first.is_turned() == is_turned and corners(brew, 0)[0] == first
}

expect batch(200, 190, :a4).page_count() == 100

test "every width is laid out as it would be by hand" {
  (page_size, sides) = each((PageSize.a4, (210.0, 297.0)), (:letter, (215.9, 279.4)))
  for width in 40..=190 {
    (long, short) = (F64(width), F64(width) * 2.0 / 3.0)
    (upright, turned) = (grid_by_hand(long, short, sides), grid_by_hand(short, long, sides))
    expected = if turned.size > upright.size { turned } else { upright }
    brew = batch(197, width, page_size)
    var bottle = 0
    for page in 0..brew.page_count() {
      for place, label in brew.labels_on(page) {
        expect (page, place) == (bottle / expected.size, bottle % expected.size)
        bottle += 1
        expect label.bottle == bottle
        for i, length in [label.box.left, label.box.top, label.box.width, label.box.height] {
          expect (F64(length) / 60.0).is_near(expected[place][i], 1e-6)
        }
      }
    }

    expect bottle == 197
  }
}

test "every edge of a label has a cut mark at each end, in the margin, and there are no others" {
  (page_size, bottles) = (each(PageSize.all), each(1, 5, 200))
  for width in 40..=190 {
    brew = batch(bottles, width, page_size)
    (boxes, marks) = (brew.labels_on(0).map(it => it.box), brew.cut_marks(0))
    var expected = Set<Box>()
    for box in boxes {
      for left in [box.left, box.left + box.width] {
        for top in [4 * mm, page_size.height - 9 * mm] {
          expected.add(Box { left, top, width: 0, height: 5 * mm })
        }
      }

      for top in [box.top, box.top + box.height] {
        for left in [4 * mm, page_size.width - 9 * mm] {
          expected.add(Box { left, top, width: 5 * mm, height: 0 })
        }
      }
    }

    expect marks.size == expected.size and marks.all(mark => expected.has(mark))
  }
}
