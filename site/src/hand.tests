import test_tabs { BrowserTab, css, wait }
import ./helpers {
  bare_paper, color_at, drag, open_empty, open_page, point_at, saved_svg, status, tally, tap, twine,
}

with test_tabs

test "a shoot that's flicked in beneath a wire climbs it" {
  tab = open_empty()
  drag(tab, 400.0, 550.0, 400.0, 200.0)
  expect color_at(tab, 400.0, 300.0) == twine and status(tab) == "Nothing planted"
  tab.click("Shoot")
  drag(tab, 370.0, 700.0, 380.0, 620.0)
  expect tally(tab) == "1 wire · 1 vine" and status(tab) == "Climbing"
  wait(12s)
  expect status(tab) == "Full grown" and tally(tab).ends_with("cones")
  expect [210.0, 220.0, 230.0, 240.0].any(y => color_at(tab, 430.0, y) != bare_paper)
}

test "a tap plants a shoot, but doesn't string a wire" {
  tab = open_empty()
  tap(tab, 400.0, 500.0)
  expect tally(tab) == "" and tab.is_visible("To string a wire, hold and drag.")
  tab.press("2")
  tap(tab, 400.0, 500.0)
  expect tally(tab) == "1 vine"
}

test "a finger that trembles in one place doesn't string a wire" {
  tab = open_empty(screen: :small_phone)
  tab.finger_down(css("canvas"), 100.0, 100.0)
  for i in 1..=8 { tab.finger_move(css("canvas"), 100.0 + F64(i % 2), 100.0) }
  tab.finger_up()
  expect tally(tab) == "" and tab.is_visible("To string a wire, hold and drag.")
}

test "a stroke shows as it's drawn, and is dropped by Escape or a change of tool" {
  tab = open_empty()
  point_at(tab, 400.0, 550.0)
  tab.pointer_down()
  point_at(tab, 400.0, 200.0)
  expect color_at(tab, 400.0, 300.0) == twine
  tab.press(each("escape", "2"))
  tab.pointer_up()
  expect color_at(tab, 400.0, 300.0) == bare_paper and tally(tab) == ""
}

test "a second finger doesn't draw, and an interrupted touch leaves nothing" {
  tab = open_empty()
  canvas = css("canvas")
  tab.finger_down(canvas, 100.0, 100.0)
  tab.finger_down(canvas, 500.0, 100.0, finger: 2)
  tab.finger_move(canvas, 500.0, 300.0, finger: 2)
  tab.finger_up(finger: 2)
  tab.finger_move(canvas, 100.0, 300.0)
  expect tally(tab) == ""
  tab.finger_up()
  expect tally(tab) == "1 wire"
  tab.finger_down(canvas, 200.0, 100.0)
  tab.finger_move(canvas, 200.0, 300.0)
  tab.cancel_touch()
  drag(tab, 900.0, 500.0, 900.0, 200.0)
  expect tally(tab) == "2 wires" and color_at(tab, 900.0, 300.0) == twine
}

test "a palm that the device rejects doesn't drop the stroke that's being drawn" {
  tab = open_empty()
  point_at(tab, 400.0, 550.0)
  tab.pointer_down()
  point_at(tab, 400.0, 200.0)
  tab.finger_down(css("canvas"), 600.0, 400.0)
  tab.cancel_touch()
  tab.pointer_up()
  expect tally(tab) == "1 wire"
}

fn stray_touch(tab: BrowserTab, is_canceled: Bool) {
  tab.finger_down(css("canvas"), 600.0, 400.0)
  tab.finger_move(css("canvas"), 700.0, 300.0)
  if is_canceled { tab.cancel_touch() } else { tab.finger_up() }
}

test "a stray touch makes no difference to what any tool does" {
  set_time_limit(120s)
  (label, is_canceled) = (each("Wire", "Shoot", "Snip", "Remove"), each(false, true))
  tab = open_empty()
  tab.click("Pause")
  tab.click("Shoot")
  drag(tab, 400.0, 500.0, 400.0, 380.0)
  tab.click(label)
  drag(tab, 300.0, 420.0, 400.0, 420.0)
  undisturbed = tab.stored(:local, "garden")
  tab.click("Undo")

  point_at(tab, 300.0, 420.0)
  tab.pointer_down()
  point_at(tab, 400.0, 420.0)
  stray_touch(tab, is_canceled)
  tab.pointer_up()
  expect tab.stored(:local, "garden") == undisturbed
}

test "Undo and Redo go a stroke at a time, and back to the frame before" {
  tab = open_empty()
  drag(tab, 400.0, 550.0, 400.0, 200.0)
  drag(tab, 600.0, 550.0, 600.0, -40.0)
  tab.click("Undo")
  expect tally(tab) == "1 wire" and color_at(tab, 600.0, 300.0) == bare_paper
  tab.click("Redo")
  expect tally(tab) == "2 wires" and tab.is_disabled("Redo")
  for _ in 0..3 { tab.press("ctrl+z") }
  expect tally(tab).starts_with("6 wires · 6 vines") and tab.is_disabled("Undo")
}

test "nothing grows during a pause, and growth can be skipped" {
  tab = open_empty()
  tab.click("Pause")
  tab.click("Wreath")
  wait(3s)
  expect tally(tab) == "2 wires · 2 vines" and status(tab) == "Paused"
  tab.click("Resume")
  wait(3s)
  expect tally(tab).ends_with("leaves")
  tab.click("Finish growing")
  expect status(tab) == "Full grown" and tab.is_disabled("Finish growing")
}

// Two vines, on wires at 400 and 800, which are full grown and paused.
fn open_two_vines() -> BrowserTab {
  tab = open_empty()
  tab.click("Pause")
  for x in [400.0, 800.0] { drag(tab, x, 600.0, x, 200.0) }
  tab.click("Shoot")
  for x in [400.0, 800.0] { drag(tab, x, 720.0, x, 620.0) }
  tab.click("Finish growing")
  tab
}

// The colors along a line across a vine.
fn across(tab: BrowserTab, x: F64, y: F64) -> List<Text> {
  [-35.0, -25.0, -15.0, -6.0, 6.0, 15.0, 25.0, 35.0].map(aside => color_at(tab, x + aside, y))
}

test "a snip shows what it will take, takes only that, and wakes two side shoots" {
  set_time_limit(120s)
  tab = open_two_vines()
  (above, below, other) =
    (across(tab, 400.0, 300.0), across(tab, 400.0, 540.0), across(tab, 800.0, 300.0))
  tab.click("Snip")
  point_at(tab, 400.0, 420.0)
  expect across(tab, 400.0, 300.0).has("#eeb08a") and across(tab, 400.0, 540.0) == below
  tap(tab, 400.0, 420.0)
  wait(2s)
  expect across(tab, 400.0, 300.0).all(color => color == bare_paper)
  expect color_at(tab, 400.0, 300.0) == twine
  expect across(tab, 400.0, 540.0) == below and across(tab, 800.0, 300.0) == other
  expect tally(tab).starts_with("2 wires · 2 vines · 2 side shoots")
  tab.click("Undo")
  expect across(tab, 400.0, 300.0) == above
}

test "a snip that misses, or slides off its vine, does nothing" {
  tab = open_two_vines()
  before = tally(tab)
  tab.click("Snip")
  tap(tab, 600.0, 420.0)
  drag(tab, 400.0, 420.0, 600.0, 420.0)
  expect tally(tab) == before
}

test "Remove takes down a wire, or pulls up a vine" {
  tab = open_two_vines()
  tab.click("Remove")
  tap(tab, 400.0, 420.0)
  expect tally(tab).starts_with("1 wire · 2 vines")
  tap(tab, 800.0, 700.0)
  wait(2s)
  expect tally(tab).starts_with("1 wire · 1 vine ·")
  expect color_at(tab, 400.0, 300.0) == bare_paper and color_at(tab, 800.0, 300.0) == twine
}

test "Remove pulls up a vine by its foot, even on a phone, where its wire is in reach too" {
  tab = open_page(screen: :small_phone)
  tab.click("Remove")
  tap(tab, 120.0, 515.0)
  expect tally(tab).starts_with("6 wires · 5 vines")
}

test "Remove shows what it will take before the tap" {
  set_time_limit(120s)
  tab = open_two_vines()
  (left, right) = (across(tab, 400.0, 300.0), across(tab, 800.0, 300.0))
  tab.click("Remove")
  point_at(tab, 400.0, 420.0)
  expect across(tab, 400.0, 300.0).has("#eeb08a") and across(tab, 800.0, 300.0) == right
  point_at(tab, 800.0, 700.0)
  expect across(tab, 400.0, 300.0) == left and across(tab, 800.0, 300.0) != right
}

test "on the canvas, a vine covers its wire once a turn, and is hidden by it in between" {
  set_time_limit(120s)
  tab = open_two_vines()

  // These are three turns' worth of the wire's middle. The passes behind have a darker green.
  colors = List.filled_by(64, i => color_at(tab, 400.0, 300.0 + 2.0 * F64(i)))
  seen = colors.filter(color => [twine, "#a9c84f", "#5f8a34"].has(color))
  var covered = 0
  for i in 1..seen.size {
    if seen[i - 1] == twine and seen[i] == "#a9c84f" { covered += 1 }
  }

  expect covered == 3 and not seen.has("#5f8a34")
}

test "a wire that's nearly straight pulls taut" {
  tab = open_empty()
  point_at(tab, 400.0, 700.0)
  tab.pointer_down()
  point_at(tab, 410.0, 450.0)
  point_at(tab, 400.0, 200.0)
  tab.pointer_up()
  expect color_at(tab, 400.0, 450.0) == twine and color_at(tab, 408.0, 450.0) == bare_paper
}

// A paused vine that has outgrown its wire, with Snip in hand. Its tip ends at (446, 124).
fn open_dozing_vine() -> BrowserTab {
  tab = open_empty()
  tab.click("Pause")
  drag(tab, 450.0, 700.0, 450.0, 200.0)
  tab.click("Shoot")
  drag(tab, 423.0, 483.0, 428.0, 443.0)
  tab.click("Finish growing")
  tab.click("Snip")

  // The words would be printed over the tip.
  for field in ["Title", "Subtitle"] { tab.type(field, "") }
  tab
}

test "the preview of a snip on a tip rings that place, and withers nothing below it" {
  set_time_limit(120s)
  tab = open_dozing_vine()
  (stem, leaves, bud) =
    (color_at(tab, 465.5, 160.0), across(tab, 462.0, 170.0), color_at(tab, 446.0, 124.0))
  expect stem != bare_paper and leaves.any(color => color != bare_paper)
  point_at(tab, 450.0, 128.0)
  expect color_at(tab, 465.5, 160.0) == stem and across(tab, 462.0, 170.0) == leaves
  expect color_at(tab, 446.0, 124.0) != bud

  // The ring's radius is 11, so it passes from 5 to 17 away on every side.
  for (x, y) in [(1.0, 0.0), (-1.0, 0.0), (0.0, 1.0), (0.0, -1.0)] {
    expect List
      .filled_by(13, i => 5.0 + F64(i))
      .any(away => color_at(tab, 450.0 + x * away, 128.0 + y * away) == "#ffffff")
  }
}

test "what's left of a snipped tip is on the sheet and in the SVG" {
  tab = open_dozing_vine()
  (beyond, below) = ("Q458.0 136.3", "Q464.9 169.8")
  expect color_at(tab, 458.0, 136.0) != bare_paper and saved_svg(tab).contains(beyond)
  tap(tab, 465.0, 160.0)
  wait(2s)
  expect color_at(tab, 458.0, 136.0) == bare_paper and color_at(tab, 465.0, 170.0) != bare_paper
  file = saved_svg(tab)
  expect file.contains(below) and not file.contains(beyond)
  expect tally(tab) == "1 wire · 1 vine · 2 side shoots · 14 leaves · 2 cones"
}

test "a snip on a tip is undone, redone and kept through a reload" {
  tab = open_dozing_vine()
  whole = saved_svg(tab)
  tap(tab, 450.0, 128.0)
  expect tally(tab) == "1 wire · 1 vine · 2 side shoots · 14 leaves · 2 cones"
  snipped = saved_svg(tab)
  tab.click("Undo")
  expect saved_svg(tab) == whole and tally(tab) == "1 wire · 1 vine · 14 leaves · 2 cones"
  tab.click("Redo")
  tab.reload()
  expect saved_svg(tab) == snipped
}
