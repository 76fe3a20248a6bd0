// Closing a dialog does nothing to whatever lies behind it.
import test_tabs { BrowserTab, css, wait }
import ./helpers { drag, is_asking, open_page, saved_svg, tally, tap }

with test_tabs

// In a window of this size, the dialogs' buttons lie over the sheet.
fn open_wide() -> BrowserTab {
  tab = open_page()
  tab.resize(1400, 1000)
  wait(500ms)
  tab
}

// "Keep it" will lie over this wire, at (497, 560).
fn open_level_wire() -> BrowserTab {
  tab = open_wide()
  tab.click("Empty")
  drag(tab, 200.0, 560.0, 1000.0, 560.0)
  tab.click("Shoot")
  tap(tab, 250.0, 620.0)
  tab.click("Finish growing")
  tab
}

fn click_twice(tab: BrowserTab, target: Str, gap: Duration) {
  tab.click(target)
  wait(gap)
  tab.pointer_down()
  tab.pointer_up()
}

test "a double click on Keep it leaves the wire behind it, which a later click takes down" {
  set_time_limit(120s)
  gap = each(60ms, 120ms, 300ms)
  tab = open_level_wire()
  drawing = saved_svg(tab)
  for step in ["Remove", "Arch"] { tab.click(step) }
  click_twice(tab, "Keep it", gap)
  wait(1s)
  expect saved_svg(tab) == drawing
  tap(tab, 497.0, 560.0)
  expect tally(tab).starts_with("1 vine")
  for _ in 0..2 { tab.click("Undo") }
  expect tally(tab) == "1 wire"
}

test "a double click on Replace plants nothing in the new frame" {
  tab = open_level_wire()
  tab.click("Arch")
  click_twice(tab, "Replace", 120ms)
  expect tally(tab).starts_with("4 wires · 4 vines")
  tab.click("Wreath")
  expect not is_asking(tab)
}

test "a double click on the preview's Close plants nothing, though two on the sheet plant two" {
  set_time_limit(120s)
  tab = open_wide()
  for step in ["Finish growing", "Shoot", "Print labels"] { tab.click(step) }
  click_twice(tab, "Close", 120ms)
  expect tally(tab).starts_with("6 wires · 6 vines")
  for _ in 0..2 { tap(tab, 1100.0, 700.0) }
  expect tally(tab).starts_with("6 wires · 8 vines")
}
