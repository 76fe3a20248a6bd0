// Snip and Remove, with a pointer.
import test_tabs { BrowserTab, wait }
import ./helpers {
  bare_paper, color_at, drag, open_empty, open_page, open_two_vines, point_at, saved_svg,
  stored_garden, tally, tap, tap_with, twine,
}
import ./rules/point { Point }

with test_tabs

// The colors along a line across a vine.
fn across(tab: BrowserTab, x: F64, y: F64) -> List<Text> {
  [-35.0, -25.0, -15.0, -6.0, 6.0, 15.0, 25.0, 35.0].map(aside => color_at(tab, x + aside, y))
}

// A paused vine that has outgrown its wire, with Snip in hand. Its tip ends at (446, 124).
fn open_dozing_vine() -> BrowserTab {
  tab = open_empty()
  tab.click("Pause")
  drag(tab, 450.0, 700.0, 450.0, 200.0)
  tab.click("Shoot")
  drag(tab, 423.0, 483.0, 428.0, 443.0)
  tab.click("Finish growing")
  tab.click("Snip")

  // The words would be printed over the tip.
  for field in ["Title", "Subtitle"] { tab.type(field, "") }
  tab
}

test "a snip shows what it will take, takes only that, and wakes two side shoots" {
  set_time_limit(120s)
  tab = open_two_vines()
  (above, below, other) =
    (across(tab, 400.0, 300.0), across(tab, 400.0, 540.0), across(tab, 800.0, 300.0))
  tab.click("Snip")
  point_at(tab, 400.0, 420.0)
  expect across(tab, 400.0, 300.0).has("#eeb08a") and across(tab, 400.0, 540.0) == below
  tap(tab, 400.0, 420.0)
  wait(2s)
  expect across(tab, 400.0, 300.0).all(color => color == bare_paper)
  expect color_at(tab, 400.0, 300.0) == twine
  expect across(tab, 400.0, 540.0) == below and across(tab, 800.0, 300.0) == other
  expect tally(tab).starts_with("2 wires · 2 vines · 2 side shoots")
  tab.click("Undo")
  expect across(tab, 400.0, 300.0) == above
}

test "a snip that misses, or slides off its vine, does nothing" {
  tab = open_two_vines()
  before = tally(tab)
  tab.click("Snip")
  tap(tab, 600.0, 420.0)
  drag(tab, 400.0, 420.0, 600.0, 420.0)
  expect tally(tab) == before
}

test "of two vines in one place, Snip cuts the older" {
  tab = open_empty()
  for step in ["Pause", "Shoot"] { tab.click(step) }
  for _ in 0..2 { drag(tab, 600.0, 700.0, 600.0, 500.0) }
  younger = stored_garden(tab).vines.stems[1]
  tap_with(tab, "Snip", 600.0, 600.0)
  stems = stored_garden(tab).vines.stems
  expect stems[0].points() is [.., end] and end.distance(Point(600.0, 602.0)) <= 4.0
  expect stems[1] == younger and tally(tab) == "2 vines · 2 side shoots"
}

test "the preview of a snip on a tip rings that place, and withers nothing below it" {
  set_time_limit(120s)
  tab = open_dozing_vine()
  (stem, leaves, bud) =
    (color_at(tab, 465.5, 160.0), across(tab, 462.0, 170.0), color_at(tab, 446.0, 124.0))
  expect stem != bare_paper and leaves.any(color => color != bare_paper)
  point_at(tab, 450.0, 128.0)
  expect color_at(tab, 465.5, 160.0) == stem and across(tab, 462.0, 170.0) == leaves
  expect color_at(tab, 446.0, 124.0) != bud

  // The ring's radius is 11, so it passes from 5 to 17 away on every side.
  for (x, y) in [(1.0, 0.0), (-1.0, 0.0), (0.0, 1.0), (0.0, -1.0)] {
    expect List
      .filled_by(13, i => 5.0 + F64(i))
      .any(away => color_at(tab, 450.0 + x * away, 128.0 + y * away) == "#ffffff")
  }
}

test "what's left of a snipped tip is on the sheet and in the SVG" {
  tab = open_dozing_vine()
  (beyond, below) = ("Q458.0 136.3", "Q464.9 169.8")
  expect color_at(tab, 458.0, 136.0) != bare_paper and saved_svg(tab).contains(beyond)
  tap(tab, 465.0, 160.0)
  wait(2s)
  expect color_at(tab, 458.0, 136.0) == bare_paper and color_at(tab, 465.0, 170.0) != bare_paper
  file = saved_svg(tab)
  expect file.contains(below) and not file.contains(beyond)
  expect tally(tab) == "1 wire · 1 vine · 2 side shoots · 14 leaves · 2 cones"
}

test "a snip on a tip is undone, redone and kept through a reload" {
  tab = open_dozing_vine()
  whole = saved_svg(tab)
  tap(tab, 450.0, 128.0)
  expect tally(tab) == "1 wire · 1 vine · 2 side shoots · 14 leaves · 2 cones"
  snipped = saved_svg(tab)
  tab.click("Undo")
  expect saved_svg(tab) == whole and tally(tab) == "1 wire · 1 vine · 14 leaves · 2 cones"
  tab.click("Redo")
  tab.reload()
  expect saved_svg(tab) == snipped
}

test "Remove takes down a wire, or pulls up a vine" {
  tab = open_two_vines()
  tab.click("Remove")
  tap(tab, 400.0, 420.0)
  expect tally(tab).starts_with("1 wire · 2 vines")
  tap(tab, 800.0, 700.0)
  wait(2s)
  expect tally(tab).starts_with("1 wire · 1 vine ·")
  expect color_at(tab, 400.0, 300.0) == bare_paper and color_at(tab, 800.0, 300.0) == twine
}

test "Remove pulls up a vine by its foot, even on a phone, where its wire is in reach too" {
  tab = open_page(screen: :small_phone)
  tab.click("Remove")
  tap(tab, 120.0, 515.0)
  expect tally(tab).starts_with("6 wires · 5 vines")
}

test "Remove shows what it will take before the tap" {
  set_time_limit(120s)
  tab = open_two_vines()
  (left, right) = (across(tab, 400.0, 300.0), across(tab, 800.0, 300.0))
  tab.click("Remove")
  point_at(tab, 400.0, 420.0)
  expect across(tab, 400.0, 300.0).has("#eeb08a") and across(tab, 800.0, 300.0) == right
  point_at(tab, 800.0, 700.0)
  expect across(tab, 400.0, 300.0) == left and across(tab, 800.0, 300.0) != right
}
