// Drawing with the keys. What Enter takes with Snip or Remove in hand is in marking.tests.
import test_tabs { css }
import ./helpers {
  color_at, drag, is_at, open_empty, open_page, runs, status, stored_garden, tally, twine,
}

with test_tabs

test "a wire is strung and a shoot is planted with keys alone" {
  tab = open_empty()
  tab.focus(css("canvas"))
  for key in ["enter", "up", "up", "up", "up", "enter"] { tab.press(key) }
  expect tally(tab) == "1 wire" and color_at(tab, 600.0, 560.0) == twine
  for key in ["2", "enter"] { tab.press(key) }
  expect tally(tab) == "1 wire · 1 vine"
}

test "the keys stop at the sheet's edge, and come straight back from it" {
  tab = open_empty()
  tab.click("Pause")
  tab.press_in(css("canvas"), "enter")
  for _ in 0..35 { tab.press("up") }
  tab.press("enter")
  expect runs(tab, 0, 600.0, 600.0, 600.0, 0.0)
  for key in ["down", "2", "enter"] { tab.press(key) }
  expect is_at(stored_garden(tab).vines.stems[0].nodes[0].at, 600.0, 20.0)
}

test "a wire that's begun with keys doesn't hold up the mouse" {
  tab = open_empty()
  tab.press_in(css("canvas"), "enter")
  drag(tab, 400.0, 550.0, 400.0, 200.0)
  expect tally(tab) == "1 wire" and color_at(tab, 400.0, 300.0) == twine
}

test "typing a title doesn't run shortcuts" {
  tab = open_page()
  tab.type("Title", "pf3?")
  expect status(tab) == "Climbing" and tab.attribute("Wire", "aria-pressed") == "true"
}
