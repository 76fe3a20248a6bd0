// What a pause keeps, through a reload and in other tabs.
import test_tabs { BrowserTab, becomes_true, wait }
import ./helpers { color_at, drag, open_page, saved_svg, status, tally, twine }

with test_tabs

// A wreath with its lower half in leaf.
fn open_paused_wreath() -> BrowserTab {
  tab = open_page()
  tab.click("Wreath")
  wait(4s)
  tab.click("Pause")
  expect tally(tab).ends_with("leaves")
  tab
}

test "a paused wreath comes back as it lay, and then ends as one that was never paused" {
  set_time_limit(120s)
  tab = open_paused_wreath()
  picture = saved_svg(tab)
  tab.reload()
  wait(30s)
  expect status(tab) == "Paused" and saved_svg(tab) == picture
  tab.click("Resume")
  expect becomes_true(30s, () => status(tab) == "Full grown")
  resumed = saved_svg(tab)
  for step in ["Wreath", "Finish growing"] { tab.click(step) }
  expect saved_svg(tab) == resumed and resumed != picture
}

test "a wire that's strung during a pause is kept, and so is Resume" {
  tab = open_paused_wreath()
  drag(tab, 100.0, 700.0, 100.0, 200.0)
  tab.reload()
  expect color_at(tab, 100.0, 300.0) == twine and status(tab) == "Paused"
  tab.click("Resume")
  tab.reload()
  expect status(tab) == "Climbing" and tally(tab).starts_with("3 wires")
}
