// Closing a dialog, which does nothing to whatever lies behind it. On a desktop's screen, the
// dialogs' buttons lie over the sheet.
import test_tabs { BrowserTab, css, role, wait }
import ./helpers { Device, drag, is_asking, open_empty, open_page, saved_svg, stroke, tally, tap }
import ./rules/point { Point }

with test_tabs

// "Keep it" will lie over this wire, at (497, 560).
fn open_level_wire() -> BrowserTab {
  tab = open_empty(screen: :desktop)
  drag(tab, 200.0, 560.0, 1000.0, 560.0)
  tab.click("Shoot")
  tap(tab, 250.0, 620.0)
  tab.click("Finish growing")
  tab
}

fn click_twice(tab: BrowserTab, target: Str, gap: Duration) {
  tab.click(target)
  wait(gap)
  tab.pointer_down()
  tab.pointer_up()
}

// In pixels from the window's corner.
fn middle_of(tab: BrowserTab, target: Str) -> Point {
  box = tab.bounding_box(target)
  Point(box.x + box.width / 2.0, box.y + box.height / 2.0)
}

// A hand wanders as it presses in one place, and a finger more than a mouse.
fn press_repeatedly(tab: BrowserTab, device: Device, place: Point, times: Int) {
  wander = Point(if device == :finger { 15.0 } else { 4.0 }, 0.0)
  for i in 0..times {
    front = css(if tab.is_visible(css("dialog")) { "dialog[open]" } else { "html" })
    box = tab.bounding_box(front)
    at = place - Point(box.x, box.y) + wander * F64(i % 2)
    stroke(tab, device, front, at, at)
    wait(300ms)
  }

  wait(1s)
}

// All that the page shows and keeps, and whether the focus is back on the dialog's opener. That may
// have brought up its tooltip, which any press puts away, and so does Escape.
fn state(tab: BrowserTab, opener: Str) -> (Text, List<Text?>, Bool) {
  tab.press("escape")
  kept = tab.stored_keys(:local).map(key => tab.stored(:local, key))
  (tab.screen(), kept, tab.is_focused(role(:button, opener)))
}

test "the help opens and closes" {
  tab = open_page()
  tab.click("Help")
  expect tab.is_visible(css("dialog"))
  tab.click("Close")
  expect not tab.is_visible(css("dialog"))
}

test "a double click on Keep it leaves the wire behind it, which a later click takes down" {
  set_time_limit(120s)
  gap = each(60ms, 120ms, 300ms)
  tab = open_level_wire()
  drawing = saved_svg(tab)
  for step in ["Remove", "Arch"] { tab.click(step) }
  click_twice(tab, "Keep it", gap)
  wait(1s)
  expect saved_svg(tab) == drawing
  tap(tab, 497.0, 560.0)
  expect tally(tab).starts_with("1 vine")
  for _ in 0..2 { tab.click("Undo") }
  expect tally(tab) == "1 wire"
}

test "a double click on Replace plants nothing in the new frame" {
  tab = open_level_wire()
  tab.click("Arch")
  click_twice(tab, "Replace", 120ms)
  expect tally(tab).starts_with("4 wires · 4 vines")
  tab.click("Wreath")
  expect not is_asking(tab)
}

test "a double click on the preview's Close plants nothing, though two on the sheet plant two" {
  set_time_limit(120s)
  tab = open_page(screen: :desktop)
  for step in ["Finish growing", "Shoot", "Print labels"] { tab.click(step) }
  click_twice(tab, "Close", 120ms)
  expect tally(tab).starts_with("6 wires · 6 vines")
  for _ in 0..2 { tap(tab, 1100.0, 700.0) }
  expect tally(tab).starts_with("6 wires · 8 vines")
}

test "however a dialog is closed, and whatever is behind it, three presses do just what one does" {
  set_time_limit(120s)
  device = each(Device.all)

  // The last four are controls that lie outside the dialog, where a press closes it too.
  (opener, target) = each(
    ("Arch", "Keep it"),
    ("Arch", "Replace"),
    ("Print labels", "Close"),
    ("Help", "Close"),
    ("Print labels", "Title"),
    ("Help", "Leaf size"),
    ("Help", "Words"),
    ("Help", "Stout"),
  )

  tab = open_page(screen: :desktop)
  for step in ["Empty", "Pause", "Shoot"] { tab.click(step) }
  tap(tab, 1100.0, 700.0)
  outside: Point? = if tab.is_visible(target) { middle_of(tab, target) } else { none }
  var states = List<(Text, List<Text?>, Bool)>()
  for times in [1, 3] {
    tab.click(role(:button, opener))
    wait(1s)
    press_repeatedly(tab, device, outside else middle_of(tab, target), times)
    expect not tab.is_visible(css("dialog"))
    states.push(state(tab, opener))
    if target == "Replace" { tab.click("Undo") }
  }

  expect states[1] == states[0]
}
