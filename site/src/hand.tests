import test_tabs { css, wait }
import ./helpers { bare_paper, color_at, drag, open_empty, point_at, status, tally, tap, twine }

with test_tabs

test "a shoot that's flicked in beneath a wire climbs it" {
  tab = open_empty()
  drag(tab, 400.0, 550.0, 400.0, 200.0)
  expect color_at(tab, 400.0, 300.0) == twine and status(tab) == "Nothing planted"
  tab.click("Shoot")
  drag(tab, 370.0, 700.0, 380.0, 620.0)
  expect tally(tab) == "1 wire · 1 vine" and status(tab) == "Climbing"
  wait(12s)
  expect status(tab) == "Full grown" and tally(tab).ends_with("cones")
  expect [210.0, 220.0, 230.0, 240.0].any(y => color_at(tab, 430.0, y) != bare_paper)
}

test "a tap plants a shoot, but doesn't string a wire" {
  tab = open_empty()
  tap(tab, 400.0, 500.0)
  expect tally(tab) == "" and tab.is_visible("To string a wire, hold and drag.")
  tab.press("2")
  tap(tab, 400.0, 500.0)
  expect tally(tab) == "1 vine"
}

test "a stroke shows as it's drawn, and is dropped by Escape or a change of tool" {
  tab = open_empty()
  point_at(tab, 400.0, 550.0)
  tab.pointer_down()
  point_at(tab, 400.0, 200.0)
  expect color_at(tab, 400.0, 300.0) == twine
  tab.press(each("escape", "2"))
  tab.pointer_up()
  expect color_at(tab, 400.0, 300.0) == bare_paper and tally(tab) == ""
}

test "a second finger doesn't draw, and an interrupted touch leaves nothing" {
  tab = open_empty()
  sheet = css("canvas")
  tab.finger_down(sheet, 100.0, 100.0)
  tab.finger_down(sheet, 500.0, 100.0, finger: 2)
  tab.finger_move(sheet, 500.0, 300.0, finger: 2)
  tab.finger_up(finger: 2)
  tab.finger_move(sheet, 100.0, 300.0)
  expect tally(tab) == ""
  tab.finger_up()
  expect tally(tab) == "1 wire"
  tab.finger_down(sheet, 200.0, 100.0)
  tab.finger_move(sheet, 200.0, 300.0)
  tab.cancel_touch()
  drag(tab, 900.0, 500.0, 900.0, 200.0)
  expect tally(tab) == "2 wires" and color_at(tab, 900.0, 300.0) == twine
}

test "Undo and Redo go a stroke at a time, and back to the frame before" {
  tab = open_empty()
  drag(tab, 400.0, 550.0, 400.0, 200.0)
  drag(tab, 600.0, 550.0, 600.0, -40.0)
  tab.click("Undo")
  expect tally(tab) == "1 wire" and color_at(tab, 600.0, 300.0) == bare_paper
  tab.click("Redo")
  expect tally(tab) == "2 wires" and tab.is_disabled("Redo")
  for _ in 0..3 { tab.press("ctrl+z") }
  expect tally(tab).starts_with("6 wires · 6 vines") and tab.is_disabled("Undo")
}

test "nothing grows during a pause, and growth can be skipped" {
  tab = open_empty()
  tab.click("Pause")
  tab.click("Wreath")
  wait(3s)
  expect tally(tab) == "2 wires · 2 vines" and status(tab) == "Paused"
  tab.click("Resume")
  wait(3s)
  expect tally(tab).ends_with("leaves")
  tab.click("Finish growing")
  expect status(tab) == "Full grown" and tab.is_disabled("Finish growing")
}
