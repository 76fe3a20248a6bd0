// What Enter takes, with Snip or Remove in hand.
import test_tabs { BrowserTab, css, wait }
import ./helpers { color_at, drag, open_empty, point_at, tally, tap, twine }

with test_tabs

const red = "#f0653a"

// Whether the keys' ring, whose radius is 8, is round a place.
fn is_ringed(tab: BrowserTab, x: F64, y: F64) -> Bool {
  [7.0, 7.5, 8.0, 8.5, 9.0].any(away => color_at(tab, x + away, y) == "#f7c948")
}

test "Enter removes the wire that's red, and if none is, shows where the keys are aimed" {
  set_time_limit(120s)
  tab = open_empty()
  for x in [600.0, 300.0] { drag(tab, x, 700.0, x, 300.0) }
  tab.press("4")
  point_at(tab, 300.0, 500.0)
  expect color_at(tab, 300.0, 400.0) == red
  tab.press("enter")
  expect tally(tab) == "1 wire" and color_at(tab, 600.0, 400.0) == twine

  wait(2s)
  tab.click("Undo")
  tap(tab, 900.0, 500.0)
  expect not is_ringed(tab, 600.0, 600.0)
  tab.press("enter")
  expect tally(tab) == "2 wires" and is_ringed(tab, 600.0, 600.0)
  expect color_at(tab, 600.0, 400.0) == red and color_at(tab, 300.0, 400.0) == twine
  tab.press("enter")
  expect tally(tab) == "1 wire" and color_at(tab, 300.0, 400.0) == twine
}
