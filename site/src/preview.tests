// Print labels: the preview, its saved page and its printout.
import test_tabs { BrowserTab, becomes_true, css, role, wait }
import ./helpers {
  enter_details, is_asking, lines_in, open_empty, open_page, saved_page, saved_svg, status, tally,
}

with test_tabs

fn open_batch(bottles: Str) -> BrowserTab {
  tab = open_empty()
  tab.click("Print labels")
  tab.type("Bottles", bottles)
  tab.click("Number the bottles")
  tab
}

fn summary(tab: BrowserTab) -> Text { tab.texts(css(".summary")).join("") }
fn numbers(lines: [Text]) -> List<Text> { lines.filter(it => it.contains("No. ")) }
fn numbers_shown(tab: BrowserTab) -> List<Text> { numbers(tab.texts(css("dialog text"))) }

fn enabled_buttons(tab: BrowserTab) -> Int {
  ["Print", "Save page"].count(it => tab.is_enabled(it))
}

// The address of the garden's PNG, which takes a moment to load.
fn artwork_shown(tab: BrowserTab) -> Text {
  image = css("dialog .paper > g:first-of-type img")
  expect becomes_true(30s, () => tab.count(image) == 1)
  tab.attribute(image, "src") else panic("the image has no address")
}

fn settings_shown(tab: BrowserTab) -> (Text, Text, Text, Bool) {
  (
    tab.value("Bottles"),
    tab.value("Label width"),
    tab.value("Page"),
    tab.is_checked("Number the bottles"),
  )
}

// Where each label is on the page that's shown, and its size, in millimetres.
fn expect_boxes(tab: BrowserTab, page_width: F64, expected: [[F64; 4]]) {
  page = tab.bounding_box(css("dialog .paper"))
  boxes = tab.bounding_boxes(css("dialog .label > rect"))
  expect boxes.size == expected.size
  for i, box in boxes {
    for n, pixels in [box.x - page.x, box.y - page.y, box.width, box.height] {
      expect (pixels * page_width / page.width).is_near(expected[i][n], 0.05)
    }
  }
}

test "the preview opens with 24 labels of 90 mm on A4, and Escape closes it" {
  tab = open_empty()
  tab.click("Print labels")
  expect settings_shown(tab) == ("24", "90", "a4", false)
  expect summary(tab) == "24 labels on 3 pages, 9 to a page" and numbers_shown(tab).is_empty()
  tab.type("Bottles", "1")
  expect summary(tab) == "1 label on 1 page, 9 to a page"
  tab.press("escape")
  expect not tab.is_visible(css("dialog")) and tab.is_focused("Print labels")
}

test "the last of six pages shows and saves the last three bottles, and only pages have numbers" {
  set_time_limit(120s)
  tab = open_batch("48")
  expect summary(tab) == "48 labels on 6 pages, 9 to a page" and tab.is_disabled("Previous page")
  for _ in 0..5 { tab.click("Next page") }
  expect tab.is_visible("Page 6 of 6") and tab.is_disabled("Next page")
  last: List<Text> = ["No. 46 of 48", "No. 47 of 48", "No. 48 of 48"]
  expect numbers_shown(tab) == last and numbers(lines_in(saved_page(tab))) == last
  expect_boxes(tab, 210.0, [12.0, 75.0, 138.0].map(left => [left, 10.5, 60.0, 90.0]))
  tab.click("Close")
  expect numbers(lines_in(saved_svg(tab))).is_empty()
}

test "when the page that's shown goes, the preview shows the last one" {
  set_time_limit(120s)
  tab = open_batch("49")
  tab.type("Page", "Letter")
  for _ in 0..6 { tab.click("Next page") }
  expect numbers_shown(tab) == ["No. 49 of 49"]
  expect_boxes(tab, 215.9, [[16.45, 15.2, 90.0, 60.0]])
  tab.type("Bottles", "48")
  expect summary(tab) == "48 labels on 6 pages, 8 to a page" and tab.is_visible("Page 6 of 6")
  expect numbers(lines_in(saved_page(tab))).last() == "No. 48 of 48"
  tab.click("Previous page")
  expect numbers_shown(tab)[0] == "No. 33 of 48"
}

test "words that are too small are named, and don't stop the work" {
  tab = open_page()
  for step in ["Wreath", "Finish growing", "Print labels"] { tab.click(step) }
  tab.type("Label width", "66")
  expect tab.texts(css("dialog .warning"))
    == ["The subtitle would print too small, at under 5 points."]
  expect enabled_buttons(tab) == 2
  tab.type("Label width", "67")
  expect tab.count(css("dialog .warning")) == 0
}

test "a setting outside its limits gets them, and disables the buttons until it's mended" {
  set_time_limit(120s)
  tab = open_batch("48")
  for (field, refused, limits, mended) in [
    ("Bottles", "0", "1 to 200", "1"),
    ("Bottles", "201", "1 to 200", "2"),
    ("Bottles", "2.5", "1 to 200", "3"),
    ("Bottles", "", "1 to 200", "200"),
    ("Label width", "39", "40 to 190", "40"),
    ("Label width", "191", "40 to 190", "190"),
  ] {
    tab.type(field, refused)
    expect tab.has_text(role(:alert), limits) and enabled_buttons(tab) == 0
    tab.type(field, mended)
    expect tab.count(role(:alert)) == 0 and enabled_buttons(tab) == 2
  }

  expect summary(tab) == "200 labels on 100 pages, 2 to a page"
}

test "so does a refused detail, which shows on no label" {
  set_time_limit(120s)
  (field, refused, limits) = each(
    ("Strength", "25.1", "0 to 25"),
    ("Strength", "5.25", "0 to 25"),
    ("Volume", "half a gallon", "12"),
  )

  tab = open_empty()
  tab.type(field, refused)
  tab.click("Print labels")
  expect tab.has_text(css("dialog [role=alert]"), limits) and enabled_buttons(tab) == 0
  expect tab.count(css("dialog text")) == 2 * 9
  tab.click("Close")
  tab.type(field, "0")
  tab.click("Print labels")
  expect enabled_buttons(tab) == 2 and tab.count(css("dialog text")) == 3 * 9
}

test "the preview keeps a wreath as it lay, and the wreath grows on as any other" {
  set_time_limit(120s)
  tab = open_page()
  tab.click("Wreath")
  wait(4s)
  tab.click("Print labels")
  first = saved_page(tab)
  wait(10s)
  tab.press("ctrl+z")
  expect saved_page(tab) == first and first.contains("#leaf-") and not first.contains("#cone-")
  tab.press("escape")
  expect becomes_true(30s, () => status(tab) == "Full grown")
  grown = saved_svg(tab)
  tab.click("Border")
  expect not is_asking(tab) and tally(tab).starts_with("4 wires")
  for step in ["Wreath", "Finish growing"] { tab.click(step) }
  expect saved_svg(tab) == grown
}

test "the garden's keys do nothing, even once the button that had the focus is disabled" {
  set_time_limit(120s)
  tab = open_page()
  for step in ["Pause", "Wreath", "Print labels"] { tab.click(step) }
  before = tab.stored(:local, "garden")
  for _ in 0..2 {
    tab.click("Next page")
    wait(1s)
    for key in ["ctrl+z", "p", "f", "m", "3", "?"] { tab.press(key) }
  }

  tab.press("escape")
  expect not tab.is_visible(css("dialog")) and tab.attribute("Wire", "aria-pressed") == "true"
  expect tab.stored(:local, "garden") == before
  tab.press("ctrl+z")
  expect tally(tab).starts_with("6 wires") and tab.is_disabled("Undo")
}

test "the keys for Undo don't take back a setting, once the focus has left its field" {
  tab = open_empty()
  tab.click("Print labels")
  tab.type("Bottles", "48")
  tab.click(each("Save page", "Next page"))
  for _ in 0..2 { tab.press("ctrl+z") }
  expect tab.value("Bottles") == "48"
}

test "another tab changes the preview's paper and settings, but not its picture" {
  set_time_limit(120s)
  (tab, other) = (open_page(), open_page())
  for step in ["Wreath", "Finish growing", "Print labels"] { tab.click(step) }
  tab.type("Bottles", "1")
  (first, image) = (saved_page(tab), artwork_shown(tab))
  other.click("Empty")
  other.type("Title", "Porter")
  expect saved_page(tab) == first

  other.click("Stout")
  expect saved_page(tab).contains("fill='#1c1410'") and saved_page(tab).contains("#cone-")
  expect artwork_shown(tab) != image
  other.click("Print labels")
  other.type("Bottles", "10")
  expect summary(tab) == "10 labels on 2 pages, 9 to a page"
}

test "the settings last through a frame and a reload" {
  tab = open_batch("48")
  tab.type("Label width", "67")
  tab.type("Page", "Letter")
  for step in ["Close", "Arch"] { tab.click(step) }
  expect not is_asking(tab)
  tab.reload()
  tab.click("Print labels")
  expect settings_shown(tab) == ("48", "67", "letter", true)
}

test "the pages leave out the paper and its rule when the other pictures do" {
  tab = open_empty()
  for step in ["Stout", "Print labels"] { tab.click(step) }
  expect tab.count(css("dialog rect[fill='#1c1410']")) == 9
    and saved_page(tab).contains("stroke='#ecd29a'")
  for step in ["Close", "Leave out the paper", "Print labels"] { tab.click(step) }
  expect tab.count(css("dialog [fill='#1c1410'], dialog [stroke='#1c1410']")) == 0
  expect not saved_page(tab).contains("#1c1410")
    and not saved_page(tab).contains("stroke='#ecd29a'")
}

test "the printout has every bottle once, and one picture of the garden, and nothing else" {
  set_time_limit(120s)
  tab = open_batch("48")
  expect not tab.is_visible(css(".printout"))
  address = artwork_shown(tab)
  tab.set_printing(true)
  expect tab.count(css(".printout .paper")) == 6
  expect numbers(tab.texts(css("text"))) == List.filled_by(48, i => "No. {i + 1} of 48")
  expect tab.count(css(".printout img[src='{address}']")) == 48
  for part in ["dialog", "header", "main", "aside"] { expect not tab.is_visible(css(part)) }
}

test "the preview fits a phone" {
  tab = open_empty()
  enter_details(tab, "5", "500 ml")
  tab.resize(each(320, 390), 700)
  tab.click("Print labels")
  wait(1s)
  (page, box) = (tab.bounding_box(css("html")), tab.bounding_box(css("dialog")))
  expect box.x >= 0.0
    and box.x + box.width <= page.width
    and box.y >= 0.0
    and box.y + box.height <= 700.0
  expect not tab.overflows_horizontally(css("dialog"))
    and not tab.overflows_horizontally(css("html"))
}
