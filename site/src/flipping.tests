// The Flip button and its key. Where one step of Undo ends is in undo_steps.tests.
import test_tabs { BrowserTab, css, wait }
import ./helpers {
  bare_paper, color_at, drag, hold_key, is_asking, is_at, open_drawing, open_empty, open_page, runs,
  saved_page, saved_svg, spell, status, stored_garden, tally, tap, twine,
}
import ./rules/helpers as rule_helpers { bunches, first_curve }
import ./rules/point { Point }

with test_tabs

fn first_stem(tab: BrowserTab) -> List<Point> { first_curve(stored_garden(tab)) }

const snipped_tally = "1 vine · 2 side shoots · 15 leaves · 4 cones"

fn open_snipped_plant() -> BrowserTab {
  tab = open_empty()
  tab.click("Shoot")
  drag(tab, 300.0, 750.0, 400.0, 400.0)
  for step in ["Finish growing", "Snip"] { tab.click(step) }
  tap(tab, 360.0, 540.0)
  tab.click("Finish growing")
  expect tally(tab) == snipped_tally
  tab
}

fn stems_and_cones(tab: BrowserTab) -> List<Point> {
  garden = stored_garden(tab)
  garden.vines.stems.flat_map(stem => stem.points()) + bunches(garden).map(bunch => bunch.at)
}

// How far the tip is to the right of the end of its firm stem.
fn lean(tab: BrowserTab) -> F64 {
  stem = stored_garden(tab).vines.stems[0]
  stem.points()[stem.point_count() - 1].x - stem.nodes[stem.nodes.size - 1].at.x
}

fn grow_for(tab: BrowserTab, time: Duration) {
  tab.click("Resume")
  wait(time)
  tab.click("Pause")
}

// The words, with their places and styles.
fn lettering(file: Str) -> Text { file.cut_text("<text ").1 else panic("there are no words") }

test "wires and the sun cross over, and Remove finds a wire where it now is" {
  tab = open_empty()
  drag(tab, 200.0, 700.0, 400.0, 200.0)
  drag(tab, 600.0, 700.0, 600.0, 200.0)
  tab.click("Flip")
  expect runs(tab, 0, 1000.0, 700.0, 800.0, 200.0) and runs(tab, 1, 600.0, 700.0, 600.0, 200.0)
  expect color_at(tab, 900.0, 450.0) == twine and color_at(tab, 300.0, 450.0) == bare_paper
  expect tab.value("Sun") == "40"
  tab.click("Remove")
  tap(tab, 300.0, 450.0)
  expect tally(tab) == "2 wires"
  tap(tab, 900.0, 450.0)
  expect tally(tab) == "1 wire" and stored_garden(tab).wires[0].beads.is_empty()
}

test "a full-grown plant crosses over with its cones, and stays full grown" {
  tab = open_snipped_plant()
  tab.click("Flip")
  expect tally(tab) == snipped_tally and status(tab) == "Full grown"
  expect first_stem(tab) is [foot, .., end]
    and is_at(foot, 900.0, 750.0)
    and is_at(end, 841.0, 545.0)
  hung = bunches(stored_garden(tab))
  expect hung.any(bunch => bunch.count == 1 and is_at(bunch.at, 911.0, 525.0))
  expect hung.any(bunch => bunch.count == 3 and is_at(bunch.at, 773.0, 540.0))
}

test "a second flip puts everything back, and each is one step of Undo" {
  tab = open_snipped_plant()
  (file, before) = (saved_svg(tab), stems_and_cones(tab))
  for _ in 0..2 { tab.click("Flip") }
  after = stems_and_cones(tab)
  expect tab.value("Sun") == "-40" and tally(tab) == snipped_tally and after.size == before.size
  for i, was in before { expect after[i].distance(was) < 0.01 }
  tab.click("Undo")
  expect is_at(first_stem(tab)[0], 900.0, 750.0)
  tab.click("Undo")
  expect saved_svg(tab) == file
  tab.click("Redo")
  expect is_at(first_stem(tab)[0], 900.0, 750.0)
}

test "a paused tip leans the other way, here, after a reload and in another tab, and sweeps on" {
  set_time_limit(120s)
  (tab, other) = (open_empty(), open_page())
  tab.set_frame_rate(60)
  for step in ["Pause", "Shoot"] { tab.click(step) }
  tap(tab, 300.0, 700.0)
  while lean(tab) > -20.0 { grow_for(tab, 200ms) }
  (was, leaned) = (stored_garden(tab), lean(tab))
  tab.press("m")
  expect is_at(first_stem(tab)[0], 900.0, 700.0) and lean(tab).is_near(-leaned, 1e-6)
  flipped = saved_svg(tab)
  expect status(tab) == "Paused" and saved_svg(other) == flipped
  tab.reload()
  expect status(tab) == "Paused" and saved_svg(tab) == flipped

  // The tip goes on just opposite to where it would have gone.
  grow_for(tab, 300ms)
  var unflipped = copy was
  while unflipped.clock < stored_garden(tab).clock { unflipped.tick() }
  opposite = unflipped.vines.stems[0].points().map(it => Point(1200.0 - it.x, it.y))
  expect unflipped.clock > was.clock and first_stem(tab).size == opposite.size
  for i, at in first_stem(tab) { expect at.distance(opposite[i]) < 1e-6 }
}

test "a growing garden flips at once, and grows on" {
  tab = open_empty()
  drag(tab, 300.0, 600.0, 300.0, 200.0)
  tab.click("Shoot")
  drag(tab, 300.0, 700.0, 300.0, 620.0)
  wait(1s)
  tab.click("Flip")
  expect status(tab) == "Climbing" and is_at(first_stem(tab)[0], 900.0, 700.0)
  wait(12s)
  expect status(tab) == "Full grown" and tally(tab).ends_with("cones")
  expect first_stem(tab).any(it => it.distance(Point(900.0, 200.0)) < 7.0)
}

test "Wire, Shoot and Snip work on the garden as it now lies" {
  tab = open_drawing()
  for step in ["Pause", "Flip", "Snip"] { tab.click(step) }
  tap(tab, 400.0, 420.0)
  expect not tally(tab).contains("side shoots")
  tap(tab, 800.0, 420.0)
  expect tally(tab).starts_with("1 wire · 1 vine · 2 side shoots")
  tab.click("Wire")
  drag(tab, 200.0, 700.0, 250.0, 200.0)
  tab.click("Shoot")
  tap(tab, 200.0, 750.0)
  expect runs(tab, 1, 200.0, 700.0, 250.0, 200.0)
  expect is_at(stored_garden(tab).vines.stems[3].nodes[0].at, 200.0, 750.0)
}

test "a name in wire flips, the words don't, and a garden is as worked as it was" {
  tab = open_page()
  tab.click("Pause")
  spell(tab, "L")
  (usual, words) = (stored_garden(tab).wires, lettering(saved_svg(tab)))
  tab.click("Flip")
  expect stored_garden(tab).wires[0].beads is [toe, .., top]
    and toe.x < 600.0 < top.x
    and toe.y > top.y
  expect lettering(saved_svg(tab)) == words and words.contains(">Backyard Pale Ale<")
  spell(tab, "L")
  expect stored_garden(tab).wires == usual and tab.value("Sun") == "40"

  for step in ["Flip", "Arch"] { tab.click(step) }
  expect not is_asking(tab) and tally(tab) == "4 wires · 4 vines"
  drag(tab, 60.0, 700.0, 60.0, 200.0)
  for step in ["Flip", "Wreath"] { tab.click(step) }
  expect is_asking(tab)
}

test "there's nothing to flip on a sheet that's empty, or has been cleared by hand" {
  tab = open_empty()
  is_cleared = each(false, true)
  if is_cleared {
    drag(tab, 400.0, 700.0, 400.0, 200.0)
    expect tab.is_enabled("Flip")
    tab.click("Remove")
    tap(tab, 400.0, 450.0)
  }

  tab.press("m")
  expect tab.is_disabled("Flip") and tab.value("Sun") == "-40"
  tab.click("Undo")
  expect tally(tab).starts_with(if is_cleared { "1 wire" } else { "6 wires" })
}

test "M flips nothing from the title, the preview or the question, and the help lists it" {
  tab = open_empty()
  drag(tab, 300.0, 700.0, 300.0, 200.0)
  tab.press_in("Title", "m")
  expect tab.value("Title").contains("m") and tab.value("Sun") == "-40"
  for opener in ["Print labels", "Wreath"] {
    tab.click(opener)
    for key in ["m", "escape"] { tab.press(key) }
    expect tab.value("Sun") == "-40" and runs(tab, 0, 300.0, 700.0, 300.0, 200.0)
  }

  tab.press("m")
  expect runs(tab, 0, 900.0, 700.0, 900.0, 200.0)
  tab.press("?")
  expect tab.texts(css("dialog dt")).has("Flip") and tab.texts(css("dialog kbd")).has("M")
}

test "a key that's held down flips once" {
  key = each("m", "enter", "space")
  tab = open_empty()
  drag(tab, 300.0, 700.0, 300.0, 200.0)
  tab.focus("Flip")
  hold_key(tab, key)
  expect tab.value("Sun") == "40"
  for _ in 0..2 { tab.click("Undo") }
  expect tally(tab) == ""
}

test "a saved picture and a saved page show the garden flipped" {
  tab = open_page()
  tab.store(:local, "garden", `{"wires":[{"beads":[{"x":200,"y":700},{"x":400,"y":200}]}]}`)
  tab.click("Flip")
  wire = "d='M1000.0 700.0L800.0 200.0'"
  expect saved_svg(tab).contains(wire)
  tab.click("Print labels")
  expect saved_page(tab).contains(wire)
}
