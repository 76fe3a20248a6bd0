// Where a batch's labels go on its pages.
import json { Json }

// Lengths are in sixtieths of a millimetre. That makes whole numbers of Letter's sides, of two
// thirds of a width and of half of what's spare, so an exact fit is never lost to rounding.
pub const mm = 60

const margin = 10 * mm
const gap = 3 * mm

pub type Bottles = Int where 1 <= it <= 200

// This one is in millimetres.
pub type LabelWidth = Int where 40 <= it <= 190

pub table PageSize | label: Str | width: Int     | height: Int {
  a4               | "A4"       | 210 * mm       | 297 * mm
  letter           | "Letter"   | 2159 * mm / 10 | 2794 * mm / 10
}

pub PageSize is Json

// The room that a label takes, as the page is seen.
pub data Box { left: Int, top: Int, width: Int, height: Int }

pub data Batch { bottles: Bottles, label_width: LabelWidth, page_size: PageSize }

// How many labels of one size fit along one side of a page.
fn fitting(size: Int, side: Int) -> Int {
  require size > 0 and side >= 2 * margin
  claim result >= 0 and span(result, size) <= side - 20 * mm < span(result + 1, size)

  (side - 2 * margin + gap) / (size + gap)
}

spec fn span(count: Int, size: Int) -> Int { count * size + (count - 1) * 3 * mm }

// The places on a full page. `first` is the one at the top left.
pub data Grid { first: Box, across: Int, down: Int }

// Whether so many labels fit along a side, 3 mm apart and 10 mm from each end.
spec fn fits(count: Int, size: Int, side: Int) -> Bool { span(count, size) <= side - 20 * mm }

// Whether a grid is centered and inside the margins, with no room for another row or column.
spec fn fills(grid: Grid, page: PageSize) -> Bool {
  Box { left, top, width, height } = grid.first
  grid.across >= 0
    and grid.down >= 0
    and fits(grid.across, width, page.width)
    and not fits(grid.across + 1, width, page.width)
    and fits(grid.down, height, page.height)
    and not fits(grid.down + 1, height, page.height)
    and 2 * left + span(grid.across, width) == page.width
    and 2 * top + span(grid.down, height) == page.height
}

spec fn has_size(box: Box, label_width: Int) -> Bool {
  max(box.width, box.height) == label_width * mm
    and 3 * min(box.width, box.height) == 2 * label_width * mm
}

spec fn is_inside_margins(box: Box, page: PageSize) -> Bool {
  box.left >= 10 * mm
    and box.left + box.width <= page.width - 10 * mm
    and box.top >= 10 * mm
    and box.top + box.height <= page.height - 10 * mm
}

// Whether `later` is at least 3 mm to the right of `earlier` in its row, or 3 mm below it.
spec fn follows(earlier: Box, later: Box) -> Bool {
  later.top == earlier.top and later.left >= earlier.left + earlier.width + 3 * mm
    or later.top >= earlier.top + earlier.height + 3 * mm
}

fn Grid.new(width: Int, height: Int, page: PageSize) -> Grid {
  require width > 0 and height > 0 and width % 2 == 0 and height % 2 == 0
  claim result.first.width == width and result.first.height == height and fills(result, page)

  (across, down) = (fitting(width, page.width), fitting(height, page.height))
  left = (page.width - across * (width + gap) + gap) / 2
  top = (page.height - down * (height + gap) + gap) / 2
  Grid { first: Box { left, top, width, height }, across, down }
}

fn Grid.places(self) -> Int { @across * @down }

pub fn Batch.grid(self) -> Grid {
  claim has_size(result.first, @label_width) and fills(result, @page_size)
  claim result.across >= 1 and result.down >= 1

  // The other way round would fit no more, and a turned grid fits more than an upright one.
  spec other_way = Grid(result.first.height, result.first.width, @page_size).places()
  claim if result.first.is_turned() {
    result.places() > other_way
  } else {
    result.places() >= other_way
  }

  (long, short) = (@label_width * mm, @label_width * mm * 2 / 3)
  (upright, turned) = (Grid(long, short, @page_size), Grid(short, long, @page_size))
  if turned.places() > upright.places() { turned } else { upright }
}

pub fn Box.is_turned(self) -> Bool { @height > @width }

pub fn Batch.per_page(self) -> Int { @grid().places() }
pub fn Batch.page_count(self) -> Int { @bottles.ceil_div(@per_page()) }

// Places fill in rows, and count from 0.
fn Grid.box(self, place: Int) -> Box {
  left = @first.left + place % @across * (@first.width + gap)
  top = @first.top + place / @across * (@first.height + gap)
  Box { ..@first, left, top }
}

pub data Placed { bottle: Int, box: Box }

// The labels on one page. Pages count from 0, and bottles from 1.
pub fn Batch.labels_on(self, page: Int) -> List<Placed> {
  require 0 <= page < @page_count()
  claim not result.is_empty()
  claim every label in result {
    1 <= label.bottle <= @bottles
      and has_size(label.box, @label_width)
      and is_inside_margins(label.box, @page_size)
  }

  claim every later in 0..result.size {
    every earlier in 0..later { follows(result[earlier].box, result[later].box) }
  }

  (grid, earlier) = (@grid(), page * @per_page())
  count = min(@per_page(), @bottles - earlier)
  List.filled_by(count, place => Placed { bottle: earlier + place + 1, box: grid.box(place) })
}

// Each bottle has a label at one place on one page, and at no other.
pub proof fn has_one_label(batch: Batch, bottle: Int) {
  require 1 <= bottle <= batch.bottles

  spec its_page = (bottle - 1) / batch.per_page()
  spec its_place = (bottle - 1) % batch.per_page()
  claim 0 <= its_page < batch.page_count() and 0 <= its_place < batch.labels_on(its_page).size
  claim every page in 0..batch.page_count() {
    every place, label in batch.labels_on(page) {
      (label.bottle == bottle) == (page == its_page and place == its_place)
    }
  }
}

// A cut mark lies in the margin, and stops short of the very edge, which printers can't reach.
const mark_from = 4 * mm
const mark_length = 5 * mm

// Each mark is a box with no width or no height.
pub fn Batch.cut_marks(self, page: Int) -> List<Box> {
  require 0 <= page < @page_count()

  // Each is wholly in a margin, where no label is.
  claim every mark in result {
    mark.left + mark.width < 10 * mm
      or mark.left > @page_size.width - 10 * mm
      or mark.top + mark.height < 10 * mm
      or mark.top > @page_size.height - 10 * mm
  }

  labels = @labels_on(page)
  columns = Set.of(labels.flat_map(it => [it.box.left, it.box.left + it.box.width]))
  rows = Set.of(labels.flat_map(it => [it.box.top, it.box.top + it.box.height]))
  var marks = List<Box>()
  for left in columns {
    for top in [mark_from, @page_size.height - mark_from - mark_length] {
      marks.push(Box { left, top, width: 0, height: mark_length })
    }
  }

  for top in rows {
    for left in [mark_from, @page_size.width - mark_from - mark_length] {
      marks.push(Box { left, top, width: mark_length, height: 0 })
    }
  }

  marks
}
