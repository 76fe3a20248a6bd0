// What's kept through a reload, and shared between tabs.
import test_tabs { wait }
import ./helpers { color_at, drag, open_empty, open_page, status, tally }

with test_tabs

test "the garden and its label are as they were after a reload" {
  tab = open_page()
  tab.click("Wreath")
  tab.click("Stout")
  tab.type("Title", "Porter")
  tab.click("Finish growing")
  before = tally(tab)
  tab.reload()
  expect tally(tab) == before and status(tab) == "Full grown"
  expect tab.value("Title") == "Porter" and color_at(tab, 60.0, 60.0) == "#1c1410"
}

test "an Undo is saved too" {
  tab = open_empty()
  for x in [300.0, 500.0] { drag(tab, x, 600.0, x, 200.0) }
  tab.click("Undo")
  tab.reload()
  expect tally(tab) == "1 wire"
}

test "two tabs work on one garden, and neither can undo the other's work" {
  first = open_empty()
  second = open_page()
  drag(first, 300.0, 600.0, 300.0, 200.0)
  drag(second, 500.0, 600.0, 500.0, 200.0)
  expect tally(first) == "2 wires" and first.is_disabled("Undo")

  // Both tabs grow this shoot at once.
  second.click("Shoot")
  drag(second, 500.0, 700.0, 500.0, 620.0)
  wait(10s)
  expect status(first) == "Full grown"
    and tally(first) == tally(second)
    and second.is_enabled("Undo")
}

test "a saved garden that can't be read gives way to the first one" {
  tab = open_empty()
  tab.store(:local, "garden", `{"sun": 900}`)
  tab.reload()
  expect tally(tab) == "6 wires · 6 vines"
}

test "a saved garden with a tip that could never stop gives way too" {
  (nodes, tip, expected) = each(
    (`[{"at": {"x": 400, "y": 700}}]`, "resting", "1 vine"),
    (`[{"at": {"x": 400, "y": 700}}]`, "winding", "6 wires · 6 vines"),
    ("[]", "winding", "6 wires · 6 vines"),
  )

  tab = open_empty()
  stem = "\{\"nodes\": {nodes}, \"tip\": \"{tip}\"}"
  tab.store(:local, "garden", `{"vines": {"stems": [` + stem + "]}}")
  tab.reload()
  expect tally(tab) == expected
}

test "drawing goes on when the browser's storage is full" {
  tab = open_empty()
  tab.set_storage_full(true)
  for x in [300.0, 500.0] { drag(tab, x, 600.0, x, 200.0) }
  expect tally(tab) == "2 wires" and tab.screen().contains("saved")
}
