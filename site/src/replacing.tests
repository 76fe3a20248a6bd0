// When a frame or a name asks before it replaces the garden, and what each answer does.
import test_tabs { BrowserTab, css, wait }
import ./helpers { drag, is_asking, open_drawing, open_page, saved_svg, spell, tally, tap }
import ./rules/frames { Frame }

with test_tabs

test "a frame asks before it replaces a drawing, and Keep it keeps it" {
  tab = open_drawing()
  drawing = saved_svg(tab)
  tab.click("Wreath")
  expect is_asking(tab) and tab.is_focused("Keep it")
  expect tab.has_text(
    css("dialog"),
    "Undo can bring it back only until the page is reloaded or closed.",
  )
  tab.click("Keep it")
  expect not is_asking(tab) and saved_svg(tab) == drawing
  tab.click("Undo")
  expect tally(tab) == "1 wire"
}

test "a name asks after a reload too, and Replace is one step of Undo" {
  tab = open_drawing()
  drawing = saved_svg(tab)
  tab.reload()
  spell(tab, "ALE")
  expect is_asking(tab)
  tab.click("Replace")
  expect tally(tab) == "6 wires · 6 vines"
  tab.click("Undo")
  expect saved_svg(tab) == drawing and tab.is_disabled("Undo")
  tab.click("Wreath")
  expect is_asking(tab)
}

// Every way to work on a garden by hand, each of which does something to the first one.
type Work = string | plant | snip | take_down | pull_up

fn Work.do(self, tab: BrowserTab) {
  (tool, x, y, to_y) = match self {
    :string => ("Wire", 60.0, 700.0, 200.0)
    :plant => ("Shoot", 60.0, 700.0, 700.0)
    :snip => ("Snip", 120.0, 500.0, 500.0)
    :take_down => ("Remove", 120.0, 250.0, 250.0)
    :pull_up => ("Remove", 120.0, 515.0, 515.0)
  }

  tab.click(tool)
  drag(tab, x, y, x, to_y)
}

// All that can be done to a garden without working on it.
fn tend(tab: BrowserTab) {
  tab.type("Sun", "30")
  tab.type("Leaf size", "50")
  tab.type("Words", "At the top")
  tab.type("Title", "Ale")
  tab.click("Stout")
  for tool in ["Wire", "Snip", "Remove"] {
    tab.click(tool)
    tap(tab, 1150.0, 750.0)
  }

  wait(1s)
  tab.click("Finish growing")
}

fn expect_question_and_keep(tab: BrowserTab) {
  expect is_asking(tab)
  tab.click("Keep it")
}

test "after any work by hand, every frame and name asks, until that work is undone" {
  set_time_limit(120s)
  work = each(Work.string, :plant, :snip, :take_down, :pull_up)
  tab = open_page()
  tab.click("Pause")
  work.do(tab)
  worked = saved_svg(tab)
  for frame in Frame.all {
    tab.click(frame.label)
    expect_question_and_keep(tab)
  }

  spell(tab, "I")
  expect_question_and_keep(tab)
  expect saved_svg(tab) == worked
  tab.click("Undo")
  tab.click("Wreath")
  expect not is_asking(tab) and tally(tab) == "2 wires · 2 vines"
}

test "a garden is worked or not as it was, whatever else has happened to it" {
  set_time_limit(120s)
  (is_worked, event) = (each(true, false), each("tended", "redone", "reloaded", "other tab"))
  (tab, other) = (open_page(), open_page())
  tab.click("Wreath")
  if is_worked { Work.string.do(tab) }
  match event {
    "tended" => tend(tab)
    "redone" => for step in ["Undo", "Redo"] { tab.click(step) }
    "reloaded" => tab.reload()
    else => {}
  }

  asked = if event == "other tab" { other } else { tab }
  asked.click("Empty")
  expect is_asking(asked) == is_worked and tally(asked).is_empty() == not is_worked
}
