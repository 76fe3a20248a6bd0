// The page as a whole.
import test_tabs { css, open_blank_tab, wait }
import ./helpers {
  color_at, drag, lines_in, occurrences, open_empty, open_page, saved_by, status, tally, twine,
}

with test_tabs

test "the example in README.md runs as it's shown" {
  set_time_limit(120s)
  tab = open_page()
  tab.click("Wreath")
  tab.press("f")
  expect tally(tab) == "2 wires · 2 vines · 98 leaves · 29 cones"
  for (field, typed) in [("Title", "Harvest Ale"), ("Strength", "5"), ("Volume", "500 ml")] {
    tab.type(field, typed)
  }

  tab.click("Print labels")
  tab.type("Bottles", "12")
  tab.click("Number the bottles")
  expect tab.is_visible("12 labels on 2 pages, 9 to a page")
  file = saved_by(tab, "Save page")
  expect file.name == "hops-labels-page-1.svg"
    and file.text().contains("width='210mm' height='297mm'")
  expect occurrences(file.text(), "<svg width='90' height='60'") == 9
  expect lines_in(file.text())[..4]
    == ["Harvest Ale", "grown and brewed at home", "5.0% ABV · 500 ml · No. 1 of 12", "Harvest Ale"]
}

test "someone who has asked for less motion gets the vines full grown" {
  tab = open_blank_tab()
  tab.set_reduced_motion(true)
  tab.visit("/")
  wait(100ms)
  expect status(tab) == "Full grown"
  tab.click("Arch")
  wait(100ms)
  expect status(tab) == "Full grown"
}

test "the page fits a phone, and draws where it's touched" {
  tab = open_empty()
  tab.resize(360, 740, pixel_ratio: 3.0)
  wait(500ms)
  drag(tab, 400.0, 550.0, 400.0, 200.0)
  expect not tab.overflows_horizontally(css("html")) and color_at(tab, 400.0, 300.0) == twine
}

test "random use doesn't break the page" {
  set_time_limit(120s)
  open_page().run_random_steps(40)
}
