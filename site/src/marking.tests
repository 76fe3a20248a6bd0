// What Enter takes, with Snip or Remove in hand.
import test_tabs { BrowserTab, css, wait }
import ./helpers { bare_paper, color_at, drag, hold_key, open_empty, point_at, tally, tap, twine }
import ./rules/point { toward }

with test_tabs

const red = "#f0653a"

// Whether the keys' ring, whose radius is 8, is round a place.
fn is_ringed(tab: BrowserTab, x: F64, y: F64) -> Bool {
  any step in 0..12 {
    aside = toward(F64(step) / 2.0) * 8.0
    color_at(tab, x + aside.x, y + aside.y) == "#f7c948"
  }
}

// Every way to put a mark on the sheet, move it or take it off.
type Gesture = point | miss | leave | click | touch | arrows | escape | enter

// The keys are aimed at the second of these.
const uprights = [300.0, 600.0]

fn Gesture.make(self, tab: BrowserTab) {
  match self {
    :point => point_at(tab, 300.0, 500.0)
    :miss => point_at(tab, 900.0, 500.0)
    :leave => tab.hover(css("h1"))
    :click => tap(tab, 900.0, 500.0)
    :touch => tap(tab, 26.0, 400.0, device: :finger)
    :arrows => for key in ["left", "right"] { tab.press(key) }
    :escape => tab.press("escape")
    :enter => check_enter(tab)
  }
}

// This goes by the picture alone, and then puts back what was taken.
fn check_enter(tab: BrowserTab) {
  marked = uprights.map(x => color_at(tab, x, 400.0) == red)
  before = tab.stored(:local, "garden")
  tab.press("enter")
  if marked.has(true) {
    wait(1500ms)
    expect uprights.map(x => color_at(tab, x, 400.0) == bare_paper) == marked
    tab.press("ctrl+z")
  } else {
    expect is_ringed(tab, 600.0, 600.0)
  }

  expect tab.stored(:local, "garden") == before
}

test "Enter removes the wire that's red, and if none is, shows where the keys are aimed" {
  set_time_limit(120s)
  tab = open_empty()
  for x in [600.0, 300.0] { drag(tab, x, 700.0, x, 300.0) }
  tab.press("4")
  point_at(tab, 300.0, 500.0)
  expect color_at(tab, 300.0, 400.0) == red
  tab.press("enter")

  // What's cut is still painted as it falls.
  wait(2s)
  expect tally(tab) == "1 wire" and color_at(tab, 600.0, 400.0) == twine
  tab.click("Undo")
  tap(tab, 900.0, 500.0)
  expect not is_ringed(tab, 600.0, 600.0)
  tab.press("enter")
  expect tally(tab) == "2 wires" and is_ringed(tab, 600.0, 600.0)
  expect color_at(tab, 600.0, 400.0) == red and color_at(tab, 300.0, 400.0) == twine
  tab.press("enter")
  wait(2s)
  expect tally(tab) == "1 wire" and color_at(tab, 300.0, 400.0) == twine
}

test "Enter that's held down removes only what was previewed" {
  tab = open_empty()
  for x in [595.0, 610.0] { drag(tab, x, 700.0, x, 300.0) }
  tab.click("Remove")
  tab.press_in(css("canvas"), "up")
  hold_key(tab, "enter", repeats: 1)
  expect tally(tab) == "1 wire" and color_at(tab, 610.0, 400.0) == twine
}

test "Enter that's held down doesn't take what it has just marked" {
  tab = open_empty()
  drag(tab, 600.0, 700.0, 600.0, 300.0)
  for key in ["4", "escape"] { tab.press(key) }
  hold_key(tab, "enter", repeats: 1)
  expect tally(tab) == "1 wire" and color_at(tab, 600.0, 400.0) == red
}

test "after any two gestures, Enter takes all that's marked as going, and nothing else" {
  set_time_limit(120s)
  (drawn_with, cut_with) = each(("Wire", "4"), ("Shoot", "3"))
  first = each(Gesture.all)
  tab = open_empty()
  for step in ["Pause", drawn_with] { tab.click(step) }
  for x in uprights { drag(tab, x, 700.0, x, 250.0) }

  // The mouse would otherwise mark just the top of a shoot, above where the marks are looked for.
  Gesture.miss.make(tab)
  tab.press(cut_with)
  for second in Gesture.all {
    for gesture in [first, second, :enter] { gesture.make(tab) }
  }
}
