import test_tabs { css, open_blank_tab, wait }
import ./helpers { color_at, drag, hold_key, open_empty, open_page, status, tally, tap, twine }

with test_tabs

test "a wire is strung and a shoot is planted with keys alone" {
  tab = open_empty()
  tab.focus(css("canvas"))
  for key in ["enter", "up", "up", "up", "up", "enter"] { tab.press(key) }
  expect tally(tab) == "1 wire" and color_at(tab, 600.0, 560.0) == twine
  for key in ["2", "enter"] { tab.press(key) }
  expect tally(tab) == "1 wire · 1 vine"
}

test "a wire that's begun with keys doesn't hold up the mouse" {
  tab = open_empty()
  tab.press_in(css("canvas"), "enter")
  drag(tab, 400.0, 550.0, 400.0, 200.0)
  expect tally(tab) == "1 wire" and color_at(tab, 400.0, 300.0) == twine
}

test "Enter that's held down removes only what was previewed" {
  tab = open_empty()
  for x in [595.0, 610.0] { drag(tab, x, 700.0, x, 300.0) }
  tab.click("Remove")
  tab.press_in(css("canvas"), "up")
  hold_key(tab, "enter", repeats: 1)
  expect tally(tab) == "1 wire" and color_at(tab, 610.0, 400.0) == twine
}

test "a key that's held on any control makes one step, which Undo and Redo take whole" {
  set_time_limit(120s)
  (tool, control, key) = each(
    ("Wire", "Sun", "right"),
    ("Wire", "Leaf size", "left"),
    ("Wire", "Words", "down"),
    ("Shoot", "The garden", "enter"),
    ("Snip", "The garden", "enter"),
    ("Remove", "The garden", "enter"),
  )

  tab = open_empty()
  tab.click("Pause")
  drag(tab, 600.0, 610.0, 600.0, 300.0)
  tab.click("Shoot")
  tap(tab, 600.0, 700.0)
  tab.click("Finish growing")
  tab.click(tool)
  before = tab.stored(:local, "garden")

  tab.focus(control)

  // Enter only cuts what's marked.
  if control == "The garden" {
    for arrow in ["left", "right"] { tab.press(arrow) }
  }

  hold_key(tab, key)
  after = tab.stored(:local, "garden")
  expect after != before
  tab.click("Undo")
  expect tab.stored(:local, "garden") == before
  tab.click("Redo")
  expect tab.stored(:local, "garden") == after
}

test "typing a title doesn't run shortcuts" {
  tab = open_page()
  tab.type("Title", "pf3?")
  expect status(tab) == "Climbing" and tab.attribute("Wire", "aria-pressed") == "true"
}

test "the page says when a shoot has found nothing, until it's given a wire" {
  tab = open_empty()
  tab.click("Shoot")
  tap(tab, 400.0, 700.0)
  tab.click("Finish growing")
  expect tab.has_text(css(".hint"), "1 shoot found nothing to hold.")
  tab.click("Wire")
  drag(tab, 425.0, 600.0, 425.0, 200.0)
  tab.click("Finish growing")
  expect not tab.has_text(css(".hint"), "found nothing")
}

test "a shoot has found nothing only if neither its start nor its bud has touched a wire" {
  set_time_limit(120s)
  (wire, shoot, is_stranded) = each(
    ([300.0, 500.0, 900.0, 500.0], [600.0, 499.0], false),
    ([300.0, 500.0, 900.0, 500.0], [600.0, 480.0], true),
    ([400.0, 390.0, 700.0, 260.0], [700.0, 700.0], false),
    ([400.0, 340.0, 700.0, 210.0], [700.0, 700.0], true),
  )

  tab = open_empty()
  drag(tab, wire[0], wire[1], wire[2], wire[3])
  tab.click("Shoot")
  drag(tab, 600.0, shoot[0], 600.0, shoot[1])
  tab.click("Finish growing")
  expect tab.has_text(css(".hint"), "found nothing to hold") == is_stranded
}

test "someone who has asked for less motion gets the vines full grown" {
  tab = open_blank_tab()
  tab.set_reduced_motion(true)
  tab.visit("/")
  wait(100ms)
  expect status(tab) == "Full grown"
  tab.click("Arch")
  wait(100ms)
  expect status(tab) == "Full grown"
}

test "the help opens and closes" {
  tab = open_page()
  tab.click("Help")
  expect tab.is_visible(css("dialog"))
  tab.click("Close")
  expect not tab.is_visible(css("dialog"))
}

test "the page fits a phone, and draws where it's touched" {
  tab = open_empty()
  tab.resize(360, 740, pixel_ratio: 3.0)
  wait(500ms)
  drag(tab, 400.0, 550.0, 400.0, 200.0)
  expect not tab.overflows_horizontally(css("html")) and color_at(tab, 400.0, 300.0) == twine
}

test "random use doesn't break the page" {
  set_time_limit(120s)
  open_page().run_random_steps(40)
}
