// Pausing, and what a pause keeps through a reload and in other tabs.
import test_tabs { BrowserTab, becomes_true, wait }
import ./helpers {
  color_at, drag, open_empty, open_page, saved_svg, spell, status, tally, tap_with, twine,
}

with test_tabs

// A wreath with its lower half in leaf.
fn open_paused_wreath() -> BrowserTab {
  tab = open_page()
  tab.click("Wreath")
  wait(4s)
  tab.click("Pause")
  expect tally(tab).ends_with("leaves")
  tab
}

// Every way to change the picture during a pause.
type Change =
  | string
  | plant
  | snip
  | remove
  | sun
  | leaves
  | words
  | title
  | frame
  | name
  | finish
  | flip
  | undo
  | redo

fn Change.make(self, tab: BrowserTab) {
  match self {
    :string => drag(tab, 100.0, 700.0, 100.0, 200.0)
    :plant => tap_with(tab, "Shoot", 100.0, 700.0)
    :snip => tap_with(tab, "Snip", 400.0, 625.0)
    :remove => tap_with(tab, "Remove", 400.0, 625.0)
    :sun => tab.type("Sun", "30")
    :leaves => tab.type("Leaf size", "50")
    :words => tab.type("Words", "At the top")
    :title => tab.type("Title", "Ale")
    :frame => tab.click("Arch")
    :name => spell(tab, "ALE")
    :finish => tab.click("Finish growing")
    :flip => tab.click("Flip")
    :undo => for step in ["Arch", "Undo"] { tab.click(step) }
    :redo => for step in ["Arch", "Undo", "Redo"] { tab.click(step) }
  }
}

// All that shows of the garden.
fn picture(tab: BrowserTab) -> (Text, Text, Text) {
  (status(tab), tab.value("Sun"), saved_svg(tab))
}

test "nothing grows during a pause, and growth can be skipped" {
  tab = open_empty()
  tab.click("Pause")
  tab.click("Wreath")
  wait(3s)
  expect tally(tab) == "2 wires · 2 vines" and status(tab) == "Paused"
  tab.click("Resume")
  wait(3s)
  expect tally(tab).ends_with("leaves")
  tab.click("Finish growing")
  expect status(tab) == "Full grown" and tab.is_disabled("Finish growing")
}

test "a paused wreath comes back as it lay, and then ends as one that was never paused" {
  set_time_limit(120s)
  tab = open_paused_wreath()
  paused = saved_svg(tab)
  tab.reload()
  wait(30s)
  expect status(tab) == "Paused" and saved_svg(tab) == paused
  tab.click("Resume")
  expect becomes_true(30s, () => status(tab) == "Full grown")
  resumed = saved_svg(tab)
  for step in ["Wreath", "Finish growing"] { tab.click(step) }
  expect saved_svg(tab) == resumed and resumed != paused
}

test "a wire that's strung during a pause is kept, and so is Resume" {
  tab = open_paused_wreath()
  drag(tab, 100.0, 700.0, 100.0, 200.0)
  tab.reload()
  expect color_at(tab, 100.0, 300.0) == twine and status(tab) == "Paused"
  tab.click("Resume")
  tab.reload()
  expect status(tab) == "Climbing" and tally(tab).starts_with("3 wires")
}

test "whatever is done during a pause, a reload brings back just that picture, still paused" {
  set_time_limit(120s)
  change = each(Change.all)
  tab = open_paused_wreath()

  // The pause is from an earlier visit, so this one has saved nothing yet.
  tab.reload()
  before = picture(tab)
  change.make(tab)
  left = picture(tab)
  expect (left == before) == (change == :undo)
  tab.reload()
  wait(1s)
  expect status(tab) == "Paused" and picture(tab) == left
}

test "whichever tab pauses, and whenever, no other tab grows over the picture" {
  set_time_limit(120s)
  (is_planter, delay) = (each(true, false), each(0s, 2s))
  (planter, other) = (open_page(), open_page())
  planter.click("Wreath")
  wait(delay)
  (tab, bystander) = if is_planter { (planter, other) } else { (other, planter) }
  tab.click("Pause")
  left = picture(tab)
  wait(15s)
  expect picture(tab) == left and picture(bystander) == left
  tab.reload()
  expect status(tab) == "Paused" and picture(tab) == left
}

test "pausing isn't a step of Undo, and Undo and Redo neither pause nor resume" {
  tab = open_page()
  tab.click("Pause")
  expect tab.is_disabled("Undo")
  for step in ["Wreath", "Resume", "Undo"] { tab.click(step) }
  expect status(tab) == "Climbing" and tally(tab).starts_with("6 wires") and tab.is_disabled("Undo")
  for step in ["Pause", "Redo"] { tab.click(step) }
  expect status(tab) == "Paused" and tally(tab).starts_with("2 wires")
}

test "a pause clears Undo in other tabs, and any tab can change the picture or resume" {
  (first, second) = (open_page(), open_page())
  first.click("Wreath")
  second.click("Pause")
  expect first.is_disabled("Undo")
  drag(first, 100.0, 700.0, 100.0, 200.0)
  expect status(second) == "Paused" and tally(second) == "3 wires · 2 vines"
  first.click("Resume")
  wait(2s)
  expect status(second) == "Climbing" and tally(second).ends_with("leaves")
}

test "a garden still pauses when the browser's storage is full, and says that it isn't saved" {
  tab = open_page()
  tab.set_storage_full(true)
  wait(1s)
  tab.click("Pause")
  paused = picture(tab)
  wait(1s)
  expect status(tab) == "Paused" and picture(tab) == paused and tab.screen().contains("saved")
}
