// The page as a whole.
import test_tabs { css, open_blank_tab, wait }
import ./helpers { color_at, drag, open_empty, open_page, status, twine }

with test_tabs

test "someone who has asked for less motion gets the vines full grown" {
  tab = open_blank_tab()
  tab.set_reduced_motion(true)
  tab.visit("/")
  wait(100ms)
  expect status(tab) == "Full grown"
  tab.click("Arch")
  wait(100ms)
  expect status(tab) == "Full grown"
}

test "the page fits a phone, and draws where it's touched" {
  tab = open_empty()
  tab.resize(360, 740, pixel_ratio: 3.0)
  wait(500ms)
  drag(tab, 400.0, 550.0, 400.0, 200.0)
  expect not tab.overflows_horizontally(css("html")) and color_at(tab, 400.0, 300.0) == twine
}

test "random use doesn't break the page" {
  set_time_limit(120s)
  open_page().run_random_steps(40)
}
