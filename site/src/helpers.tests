// Helpers for the page's tests. Positions are the sheet's own, from (0, 0) to (1200, 800).
import json
import test_tabs { BrowserTab, css, open_tab }
import ./rules/garden { Garden }
import ./rules/point { Point }

pub fn open_page() -> BrowserTab {
  tab = open_tab("/")
  tab.set_frame_rate(4)
  tab
}

fn pixels_per_unit(tab: BrowserTab) -> F64 { tab.bounding_box(css("canvas")).width / 1200.0 }

pub fn color_at(tab: BrowserTab, x: F64, y: F64) -> Text {
  scale = pixels_per_unit(tab)
  color = tab.color_at(css("canvas"), x * scale, y * scale)
  "#{color.r.hex(2)}{color.g.hex(2)}{color.b.hex(2)}"
}

pub const bare_paper = "#f6efd9"
pub const twine = "#a9683a"

pub fn open_empty() -> BrowserTab {
  tab = open_page()
  tab.click("Empty")
  tab
}

pub fn point_at(tab: BrowserTab, x: F64, y: F64) {
  scale = pixels_per_unit(tab)
  tab.point_at(css("canvas"), x * scale, y * scale)
}

pub fn drag(tab: BrowserTab, x: F64, y: F64, to_x: F64, to_y: F64) {
  point_at(tab, x, y)
  tab.pointer_down()
  point_at(tab, to_x, to_y)
  tab.pointer_up()
}

pub fn tap(tab: BrowserTab, x: F64, y: F64) { drag(tab, x, y, x, y) }

pub fn tally(tab: BrowserTab) -> Text { tab.texts(css(".tally")).join("") }
pub fn status(tab: BrowserTab) -> Text { tab.texts(css("footer strong")).join("") }

pub fn saved_svg(tab: BrowserTab) -> Text {
  tab.click("Save SVG")
  (tab.downloads().last() else panic("nothing was saved")).text()
}

pub fn stored_garden(tab: BrowserTab) -> Garden {
  json.decode<Garden>(tab.stored(:local, "garden") else panic("no garden was saved"))
}

// A pointer's place is rounded on its way to the page.
pub fn is_at(point: Point, x: F64, y: F64) -> Bool { point.distance(Point(x, y)) < 1.0 }

pub fn runs(tab: BrowserTab, wire: Int, x: F64, y: F64, to_x: F64, to_y: F64) -> Bool {
  stored_garden(tab).wires[wire].beads is [first, .., last]
    and is_at(first, x, y)
    and is_at(last, to_x, to_y)
}

// One wire with a full-grown vine on it, both made by hand.
pub fn open_drawing() -> BrowserTab {
  tab = open_empty()
  drag(tab, 400.0, 700.0, 400.0, 200.0)
  tab.click("Shoot")
  drag(tab, 400.0, 770.0, 400.0, 730.0)
  tab.click("Finish growing")
  tab
}

pub fn spell(tab: BrowserTab, name: Str) {
  tab.type("Name to spell", name)
  tab.click("String it")
}

pub fn is_asking(tab: BrowserTab) -> Bool { tab.is_visible("Replace your drawing?") }

pub fn enter_details(tab: BrowserTab, strength: Str, volume: Str) {
  tab.type("Strength", strength)
  tab.type("Volume", volume)
  tab.type("Bottled", "2027-01-08")
}

// Each line of words in an SVG.
pub fn lines_in(file: Str) -> List<Text> {
  file.split_text("</text>").list().filter_map(part => {
    if part.contains("<text ") { Text(try part.cut_last('>').1) } else { none }
  })
}

pub fn saved_page(tab: BrowserTab) -> Text {
  tab.click("Save page")
  (tab.downloads().last() else panic("nothing was saved")).text()
}
