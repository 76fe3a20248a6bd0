// Drawing with Wire and Shoot, by mouse and by finger.
import test_tabs { BrowserTab, css, wait }
import ./helpers {
  bare_paper, color_at, drag, open_empty, point_at, status, tally, tap, tap_with, twine,
}

with test_tabs

fn stray_touch(tab: BrowserTab, is_canceled: Bool) {
  tab.finger_down(css("canvas"), 600.0, 400.0)
  tab.finger_move(css("canvas"), 700.0, 300.0)
  if is_canceled { tab.cancel_touch() } else { tab.finger_up() }
}

test "a shoot that's flicked in beneath a wire climbs it" {
  tab = open_empty()
  drag(tab, 400.0, 550.0, 400.0, 200.0)
  expect color_at(tab, 400.0, 300.0) == twine and status(tab) == "Nothing planted"
  tab.click("Shoot")
  drag(tab, 370.0, 700.0, 380.0, 620.0)
  expect tally(tab) == "1 wire · 1 vine" and status(tab) == "Climbing"
  wait(12s)
  expect status(tab) == "Full grown" and tally(tab).ends_with("cones")
  expect [210.0, 220.0, 230.0, 240.0].any(y => color_at(tab, 430.0, y) != bare_paper)
}

test "a tap plants a shoot, but doesn't string a wire" {
  tab = open_empty()
  tap(tab, 400.0, 500.0)
  expect tally(tab) == "" and tab.is_visible("To string a wire, hold and drag.")
  tab.press("2")
  tap(tab, 400.0, 500.0)
  expect tally(tab) == "1 vine"
}

test "a finger that trembles in one place doesn't string a wire" {
  tab = open_empty(screen: :small_phone)
  tab.finger_down(css("canvas"), 100.0, 100.0)
  for i in 1..=8 { tab.finger_move(css("canvas"), 100.0 + F64(i % 2), 100.0) }
  tab.finger_up()
  expect tally(tab) == "" and tab.is_visible("To string a wire, hold and drag.")
}

test "a wire that's nearly straight pulls taut" {
  tab = open_empty()
  point_at(tab, 400.0, 700.0)
  tab.pointer_down()
  point_at(tab, 410.0, 450.0)
  point_at(tab, 400.0, 200.0)
  tab.pointer_up()
  expect color_at(tab, 400.0, 450.0) == twine and color_at(tab, 408.0, 450.0) == bare_paper
}

test "a stroke shows as it's drawn, and is dropped by Escape or a change of tool" {
  tab = open_empty()
  point_at(tab, 400.0, 550.0)
  tab.pointer_down()
  point_at(tab, 400.0, 200.0)
  expect color_at(tab, 400.0, 300.0) == twine
  tab.press(each("escape", "2"))
  tab.pointer_up()
  expect color_at(tab, 400.0, 300.0) == bare_paper and tally(tab) == ""
}

test "a second finger doesn't draw, and an interrupted touch leaves nothing" {
  tab = open_empty()
  canvas = css("canvas")
  tab.finger_down(canvas, 100.0, 100.0)
  tab.finger_down(canvas, 500.0, 100.0, finger: 2)
  tab.finger_move(canvas, 500.0, 300.0, finger: 2)
  tab.finger_up(finger: 2)
  tab.finger_move(canvas, 100.0, 300.0)
  expect tally(tab) == ""
  tab.finger_up()
  expect tally(tab) == "1 wire"
  tab.finger_down(canvas, 200.0, 100.0)
  tab.finger_move(canvas, 200.0, 300.0)
  tab.cancel_touch()
  drag(tab, 900.0, 500.0, 900.0, 200.0)
  expect tally(tab) == "2 wires" and color_at(tab, 900.0, 300.0) == twine
}

test "a palm that the device rejects doesn't drop the stroke that's being drawn" {
  tab = open_empty()
  point_at(tab, 400.0, 550.0)
  tab.pointer_down()
  point_at(tab, 400.0, 200.0)
  tab.finger_down(css("canvas"), 600.0, 400.0)
  tab.cancel_touch()
  tab.pointer_up()
  expect tally(tab) == "1 wire"
}

test "a stray touch makes no difference to what any tool does" {
  set_time_limit(120s)
  (label, is_canceled) = (each("Wire", "Shoot", "Snip", "Remove"), each(false, true))
  tab = open_empty()
  tab.click("Pause")
  tab.click("Shoot")
  drag(tab, 400.0, 500.0, 400.0, 380.0)
  tab.click(label)
  drag(tab, 300.0, 420.0, 400.0, 420.0)
  undisturbed = tab.stored(:local, "garden")
  tab.click("Undo")

  point_at(tab, 300.0, 420.0)
  tab.pointer_down()
  point_at(tab, 400.0, 420.0)
  stray_touch(tab, is_canceled)
  tab.pointer_up()
  expect tab.stored(:local, "garden") == undisturbed
}

test "a wire that's longer than what's left is refused, and a shorter one is still strung" {
  set_time_limit(120s)
  refusal = "There isn't that much wire left. Remove some first."
  tab = open_empty()
  tab.click("Pause")
  for _ in 0..34 { drag(tab, 100.0, 400.0, 1100.0, 400.0) }
  expect tally(tab) == "34 wires" and not tab.is_visible(refusal)
  drag(tab, 100.0, 400.0, 1100.0, 400.0)
  expect tally(tab) == "34 wires" and tab.is_visible(refusal)
  drag(tab, 100.0, 500.0, 900.0, 500.0)
  expect tally(tab) == "35 wires"
}

test "a full garden refuses a shoot, until a vine is pulled up" {
  set_time_limit(120s)
  refusal = "The garden is full. Snip or remove a vine first."
  tab = open_empty()
  for step in ["Pause", "Shoot"] { tab.click(step) }
  for _ in 0..49 { drag(tab, 100.0, 400.0, 1100.0, 400.0) }
  expect tally(tab) == "49 vines" and not tab.is_visible(refusal)
  tap(tab, 600.0, 700.0)
  expect tally(tab) == "49 vines" and tab.is_visible(refusal)
  tap_with(tab, "Remove", 100.0, 400.0)
  expect tally(tab) == "48 vines"
  tap_with(tab, "Shoot", 600.0, 700.0)
  expect tally(tab) == "49 vines"
}
