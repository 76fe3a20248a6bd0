// Where a batch's labels go on its pages.
import json { Json }

// Lengths are in sixtieths of a millimetre. That makes whole numbers of Letter's sides, of two
// thirds of a width and of half of what's spare, so an exact fit is never lost to rounding.
pub const mm = 60

const margin = 10 * mm
const gap = 3 * mm

pub type Bottles = Int where 1 <= it <= 200

// This one is in millimetres.
pub type LabelWidth = Int where 40 <= it <= 190

pub table PageSize | label: Str | width: Int     | height: Int {
  a4               | "A4"       | 210 * mm       | 297 * mm
  letter           | "Letter"   | 2159 * mm / 10 | 2794 * mm / 10
}

pub PageSize is Json

// The room that a label takes, as the page is seen.
pub data Box { left: Int, top: Int, width: Int, height: Int }

pub data Batch { bottles: Bottles, label_width: LabelWidth, page_size: PageSize }

// How many labels of one size fit along one side of a page.
fn fitting(size: Int, side: Int) -> Int {
  require size > 0 and side >= 2 * margin
  claim result >= 0 and span(result, size) <= side - 20 * mm < span(result + 1, size)

  (side - 2 * margin + gap) / (size + gap)
}

spec fn span(count: Int, size: Int) -> Int { count * size + (count - 1) * 3 * mm }

// The places on a full page. `first` is the one at the top left.
pub data Grid { first: Box, across: Int, down: Int }

fn Grid.new(width: Int, height: Int, page: PageSize) -> Grid {
  (across, down) = (fitting(width, page.width), fitting(height, page.height))
  left = (page.width - across * (width + gap) + gap) / 2
  top = (page.height - down * (height + gap) + gap) / 2
  Grid { first: Box { left, top, width, height }, across, down }
}

fn Grid.places(self) -> Int { @across * @down }

pub fn Batch.grid(self) -> Grid {
  (long, short) = (@label_width * mm, @label_width * mm * 2 / 3)
  (upright, turned) = (Grid(long, short, @page_size), Grid(short, long, @page_size))
  if turned.places() > upright.places() { turned } else { upright }
}

pub fn Box.is_turned(self) -> Bool { @height > @width }

pub fn Batch.per_page(self) -> Int { @grid().places() }
pub fn Batch.page_count(self) -> Int { @bottles.ceil_div(@per_page()) }

// Places fill in rows, and count from 0.
fn Grid.box(self, place: Int) -> Box {
  left = @first.left + place % @across * (@first.width + gap)
  top = @first.top + place / @across * (@first.height + gap)
  Box { ..@first, left, top }
}

pub data Placed { bottle: Int, box: Box }

// The labels on one page. Pages count from 0, and bottles from 1.
pub fn Batch.labels_on(self, page: Int) -> List<Placed> {
  require 0 <= page < @page_count()

  (grid, earlier) = (@grid(), page * @per_page())
  count = min(@per_page(), @bottles - earlier)
  List.filled_by(count, place => Placed { bottle: earlier + place + 1, box: grid.box(place) })
}

// A cut mark lies in the margin, and stops short of the very edge, which printers can't reach.
const mark_from = 4 * mm
const mark_length = 5 * mm

// Each mark is a box with no width or no height.
pub fn Batch.cut_marks(self, page: Int) -> List<Box> {
  labels = @labels_on(page)
  columns = Set.of(labels.flat_map(it => [it.box.left, it.box.left + it.box.width]))
  rows = Set.of(labels.flat_map(it => [it.box.top, it.box.top + it.box.height]))
  var marks = List<Box>()
  for left in columns {
    for top in [mark_from, @page_size.height - mark_from - mark_length] {
      marks.push(Box { left, top, width: 0, height: mark_length })
    }
  }

  for top in rows {
    for left in [mark_from, @page_size.width - mark_from - mark_length] {
      marks.push(Box { left, top, width: mark_length, height: 0 })
    }
  }

  marks
}
