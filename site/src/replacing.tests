// When a frame or a name asks before it replaces the garden, and what each answer does.
import test_tabs { BrowserTab, css, role, wait }
import ./helpers {
  Device, drag, hold_key, is_asking, open_drawing, open_empty, open_page, saved_svg, spell, stroke,
  tally, tap,
}
import ./rules/frames { Frame }
import ./rules/point { Point }

with test_tabs

// Every way to work on a garden by hand, each of which does something to the first one.
type Work = string | plant | snip | take_down | pull_up

fn Work.do(self, tab: BrowserTab) {
  (tool, x, y, to_y) = match self {
    :string => ("Wire", 60.0, 700.0, 200.0)
    :plant => ("Shoot", 60.0, 700.0, 700.0)
    :snip => ("Snip", 120.0, 500.0, 500.0)
    :take_down => ("Remove", 120.0, 250.0, 250.0)
    :pull_up => ("Remove", 120.0, 515.0, 515.0)
  }

  tab.click(tool)
  drag(tab, x, y, x, to_y)
}

// All that can be done to a garden without working on it.
fn tend(tab: BrowserTab) {
  tab.type("Sun", "30")
  tab.type("Leaf size", "50")
  tab.type("Words", "At the top")
  tab.type("Title", "Ale")
  tab.click("Stout")
  for tool in ["Wire", "Snip", "Remove"] {
    tab.click(tool)
    tap(tab, 1150.0, 750.0)
  }

  wait(1s)
  tab.click("Finish growing")
}

fn expect_question_and_keep(tab: BrowserTab) {
  expect is_asking(tab)
  tab.click("Keep it")
}

test "a frame asks before it replaces a drawing, and Keep it keeps it" {
  tab = open_drawing()
  drawing = saved_svg(tab)
  tab.click("Wreath")
  expect is_asking(tab) and tab.is_focused("Keep it")
  expect tab.has_text(
    css("dialog"),
    "Undo can bring it back only until the page is reloaded or closed.",
  )
  tab.click("Keep it")
  expect not is_asking(tab) and saved_svg(tab) == drawing
  tab.click("Undo")
  expect tally(tab) == "1 wire"
}

test "a name asks after a reload too, and Replace is one step of Undo" {
  tab = open_drawing()
  drawing = saved_svg(tab)
  tab.reload()
  spell(tab, "ALE")
  expect is_asking(tab)
  tab.click("Replace")
  expect tally(tab) == "6 wires · 6 vines"
  tab.click("Undo")
  expect saved_svg(tab) == drawing and tab.is_disabled("Undo")
  tab.click("Wreath")
  expect is_asking(tab)
}

test "trying one frame after another never asks" {
  tab = open_page()
  for frame in ["Wreath", "Arch"] { tab.click(frame) }
  tab.type("Sun", "30")
  tab.type("Leaf size", "50")
  tab.type("Title", "Ale")
  tab.click("Snip")
  tap(tab, 1150.0, 750.0)
  spell(tab, "HOPS")
  expect not is_asking(tab) and tally(tab) == "6 wires · 6 vines"
  tab.click("Empty")
  expect not is_asking(tab) and tally(tab) == ""
}

test "Escape keeps a snipped frame, and once the snip is undone nothing asks" {
  tab = open_page()
  for step in ["Wreath", "Finish growing", "Snip"] { tab.click(step) }
  tap(tab, 222.0, 395.0)
  tab.click("Border")
  expect is_asking(tab)
  tab.press("escape")
  expect tally(tab).starts_with("2 wires · 2 vines · 2 side shoots")
  for step in ["Undo", "Border"] { tab.click(step) }
  expect not is_asking(tab) and tally(tab) == "4 wires · 4 vines"
}

test "a name that's refused doesn't ask, and a held Enter doesn't answer" {
  tab = open_drawing()
  drawing = saved_svg(tab)
  spell(tab, "Kölsch")
  expect not is_asking(tab) and tab.has_text(role(:alert), "no wire shape for “ö”")
  tab.type("Name to spell", "ALE")
  tab.key_down("enter")
  for _ in 0..20 {
    wait(100ms)
    tab.key_repeat("enter")
  }

  tab.key_up("enter")
  expect_question_and_keep(tab)
  expect saved_svg(tab) == drawing
}

test "a key that's held on a frame opens the question, and doesn't answer it" {
  key = each("enter", "space")
  tab = open_drawing()
  tab.focus("Wreath")
  hold_key(tab, key)
  expect is_asking(tab) and tab.is_focused("Keep it") and tally(tab).starts_with("1 wire · 1 vine")
}

test "a double click or tap doesn't answer, though Replace opens right under it" {
  device = each(Device.all)
  tab = open_drawing()
  tab.resize(360, 1050)
  tab.click("Empty")
  (frame, answer) = (tab.bounding_box("Empty"), tab.bounding_box("Replace"))
  tab.click("Keep it")
  wait(1s)
  expect frame.overlaps(answer)
  on_frame = Point(10.0, answer.y + answer.height / 2.0 - frame.y)
  on_answer = on_frame + Point(frame.x - answer.x, frame.y - answer.y)
  if device == :finger {
    stroke(tab, device, "Empty", on_frame, on_frame)
    wait(150ms)
    stroke(tab, device, "Replace", on_answer, on_answer)
  } else {
    tab.point_at("Empty", on_frame.x, on_frame.y)
    tab.double_click("Empty")
  }

  expect is_asking(tab) and tally(tab).starts_with("1 wire · 1 vine")
}

test "a sheet with no wire and no vine on it doesn't ask" {
  (tool, to_y) = each(("Wire", 200.0), ("Shoot", 660.0))
  tab = open_empty()
  for step in ["Pause", tool] { tab.click(step) }
  drag(tab, 400.0, 700.0, 400.0, to_y)
  tab.click("Wreath")
  expect_question_and_keep(tab)
  tab.click("Remove")
  tap(tab, 400.0, 700.0)
  tab.click("Wreath")
  expect not is_asking(tab) and tally(tab) == "2 wires · 2 vines"
}

test "Keep it leaves Undo, Redo and the name as they were" {
  tab = open_empty()
  for x in [300.0, 500.0] { drag(tab, x, 600.0, x, 200.0) }
  tab.click("Undo")
  spell(tab, "ALE")
  if each(true, false) { tab.click("Keep it") } else { tab.press("escape") }
  expect tab.value("Name to spell") == "ALE" and tally(tab) == "1 wire"
  tab.click("Redo")
  expect tally(tab) == "2 wires"
  for _ in 0..2 { tab.click("Undo") }
  expect tally(tab) == ""
}

test "what another tab draws while the question is open comes back with Undo" {
  (tab, other) = (open_empty(), open_page())
  drag(tab, 300.0, 600.0, 300.0, 200.0)
  tab.click("Wreath")
  drag(other, 500.0, 600.0, 500.0, 200.0)
  tab.click("Replace")
  expect tally(other) == "2 wires · 2 vines"
  tab.click("Undo")
  expect tally(other) == "2 wires"
}

test "a garden that was saved before the page kept track opens, and counts as worked" {
  tab = open_page()
  wire = `{"beads":[{"x":400,"y":700},{"x":400,"y":200}]}`
  tab.store(:local, "garden", `{"wires":[` + wire + `],"vines":{"stems":[]},"sun":20,"clock":9}`)
  tab.reload()
  expect tally(tab) == "1 wire" and tab.value("Sun") == "20"
  tab.click("Wreath")
  expect is_asking(tab)
}

test "after any work by hand, every frame and name asks, until that work is undone" {
  set_time_limit(120s)
  work = each(Work.string, :plant, :snip, :take_down, :pull_up)
  tab = open_page()
  tab.click("Pause")
  work.do(tab)
  worked = saved_svg(tab)
  for frame in Frame.all {
    tab.click(frame.label)
    expect_question_and_keep(tab)
  }

  spell(tab, "I")
  expect_question_and_keep(tab)
  expect saved_svg(tab) == worked
  tab.click("Undo")
  tab.click("Wreath")
  expect not is_asking(tab) and tally(tab) == "2 wires · 2 vines"
}

test "a garden is worked or not as it was, whatever else has happened to it" {
  set_time_limit(120s)
  (is_worked, event) = (each(true, false), each("tended", "redone", "reloaded", "other tab"))
  (tab, other) = (open_page(), open_page())
  tab.click("Wreath")
  if is_worked { Work.string.do(tab) }
  match event {
    "tended" => tend(tab)
    "redone" => for step in ["Undo", "Redo"] { tab.click(step) }
    "reloaded" => tab.reload()
    else => {}
  }

  asked = if event == "other tab" { other } else { tab }
  asked.click("Empty")
  expect is_asking(asked) == is_worked and tally(asked).is_empty() == not is_worked
}
