// What makes one step of Undo.
import test_tabs
import ./helpers {
  bare_paper, color_at, drag, hold_key, open_drawing, open_empty, open_page, saved_svg,
  stored_garden, tally, tap,
}

with test_tabs

test "Undo and Redo go a stroke at a time, and back to the frame before" {
  tab = open_empty()
  drag(tab, 400.0, 550.0, 400.0, 200.0)
  drag(tab, 600.0, 550.0, 600.0, -40.0)
  tab.click("Undo")
  expect tally(tab) == "1 wire" and color_at(tab, 600.0, 300.0) == bare_paper
  tab.click("Redo")
  expect tally(tab) == "2 wires" and tab.is_disabled("Redo")
  for _ in 0..3 { tab.press("ctrl+z") }
  expect tally(tab).starts_with("6 wires · 6 vines") and tab.is_disabled("Undo")
}

test "Undo goes back just 60 steps" {
  set_time_limit(120s)
  tab = open_page()
  tab.click("Pause")
  usual = saved_svg(tab)
  tab.press("m")
  flipped = saved_svg(tab)
  for _ in 0..60 { tab.press("m") }
  for _ in 0..60 {
    expect tab.is_enabled("Undo")
    tab.press("ctrl+z")
  }

  expect tab.is_disabled("Undo") and tab.value("Sun") == "40"
  expect saved_svg(tab) == flipped and flipped != usual
}

test "a key that's held on any control makes one step, which Undo and Redo take whole" {
  set_time_limit(120s)
  (tool, control, key) = each(
    ("Wire", "Sun", "right"),
    ("Wire", "Leaf size", "left"),
    ("Wire", "Words", "down"),
    ("Shoot", "The garden", "enter"),
    ("Snip", "The garden", "enter"),
    ("Remove", "The garden", "enter"),
  )

  tab = open_empty()
  tab.click("Pause")
  drag(tab, 600.0, 610.0, 600.0, 300.0)
  tab.click("Shoot")
  tap(tab, 600.0, 700.0)
  tab.click("Finish growing")
  tab.click(tool)
  before = tab.stored(:local, "garden")

  tab.focus(control)

  // Enter only cuts what's marked.
  if control == "The garden" {
    for arrow in ["left", "right"] { tab.press(arrow) }
  }

  hold_key(tab, key)
  after = tab.stored(:local, "garden")
  expect after != before
  tab.click("Undo")
  expect tab.stored(:local, "garden") == before
  tab.click("Redo")
  expect tab.stored(:local, "garden") == after
}

test "a drawing that a frame replaced comes back, after the sun is moved a long way by keys" {
  set_time_limit(120s)
  tab = open_empty()
  tab.click("Pause")
  drag(tab, 400.0, 600.0, 400.0, 200.0)
  tab.click("Wreath")
  tab.click("Replace")
  tab.focus("Sun")
  for _ in 0..60 { tab.press("right") }
  expect tab.value("Sun") == "20"
  while tally(tab) != "1 wire" and tab.is_enabled("Undo") { tab.click("Undo") }
  expect tally(tab) == "1 wire"
}

test "a setting starts a new step after a stroke, an Undo, a Redo or another tab's change" {
  tab = open_empty()
  tab.type("Sun", "10")
  match each("stroke", "undo", "redo", "tab") {
    "stroke" => drag(tab, 400.0, 600.0, 400.0, 200.0)
    "undo" => tab.click("Undo")
    "redo" => for step in ["Undo", "Redo"] { tab.click(step) }
    else => tab.store(:local, "garden", `{"sun": 30}`)
  }

  (sun, before) = (tab.value("Sun"), tally(tab))
  tab.type("Sun", "60")
  tab.click("Undo")
  expect tab.value("Sun") == sun and tally(tab) == before
}

test "a flip is a step of Undo even if the garden is the same on both sides" {
  tab = open_page()
  tab.store(:local, "garden", `{"wires":[{"beads":[{"x":600,"y":700},{"x":600,"y":200}]}],"sun":0}`)
  expect tab.is_disabled("Undo")
  tab.click("Flip")
  expect tab.value("Sun") == "0" and stored_garden(tab).sun == 0
  tab.click("Undo")
  expect tally(tab) == "1 wire" and tab.is_disabled("Undo")
}

test "a flip parts two moves of the sun into steps of their own" {
  tab = open_drawing()
  tab.type("Sun", "10")
  tab.click("Flip")
  tab.type("Sun", "60")
  for sun in ["-10", "10", "-40"] {
    tab.click("Undo")
    expect tab.value("Sun") == sun
  }
}
