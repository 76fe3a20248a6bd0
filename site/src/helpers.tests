// Helpers that the page's tests share. An x and a y are the sheet's own, from (0, 0) to (1200,
// 800).
import json
import test_tabs { BrowserTab, TestFile, css, open_tab, wait }
import ./rules/garden { Garden }
import ./rules/point { Point }

// Opening the page.

pub table Screen | width: Int | height: Int {
  desktop        | 1400       | 1000
  phone          | 390        | 800
  small_phone    | 360        | 740
}

pub fn open_page(screen: Screen? = none) -> BrowserTab {
  tab = open_tab("/")
  tab.set_frame_rate(4)
  if screen is some(size) {
    tab.resize(size.width, size.height)
    wait(500ms)
  }

  tab
}

pub fn open_empty(screen: Screen? = none) -> BrowserTab {
  tab = open_page(screen: screen)
  tab.click("Empty")
  tab
}

// One wire with a full-grown vine on it, both made by hand.
pub fn open_drawing() -> BrowserTab {
  tab = open_empty()
  drag(tab, 400.0, 700.0, 400.0, 200.0)
  tab.click("Shoot")
  drag(tab, 400.0, 770.0, 400.0, 730.0)
  tab.click("Finish growing")
  tab
}

// Two vines, on wires at 400 and 800, which are full grown and paused.
pub fn open_two_vines() -> BrowserTab {
  tab = open_empty()
  tab.click("Pause")
  for x in [400.0, 800.0] { drag(tab, x, 600.0, x, 200.0) }
  tab.click("Shoot")
  for x in [400.0, 800.0] { drag(tab, x, 720.0, x, 620.0) }
  tab.click("Finish growing")
  tab
}

// Working on it.

pub type Device = mouse | finger

// This is the canvas and the sun.
pub const sheet = css(".sheet")

// A place on the sheet, in pixels from its corner.
pub fn pixels(tab: BrowserTab, x: F64, y: F64) -> Point {
  Point(x, y) * (tab.bounding_box(sheet).width / 1200.0)
}

// Presses on whatever is at `from`, and lets go at `to`. Both are in pixels from the target's
// corner.
pub fn stroke(tab: BrowserTab, device: Device, target: Str, from: Point, to: Point) {
  match device {
    :mouse => {
      tab.point_at(target, from.x, from.y)
      tab.pointer_down()
      if to != from { tab.point_at(target, to.x, to.y) }
      tab.pointer_up()
    }
    :finger => {
      tab.finger_down(target, from.x, from.y)
      if to != from { tab.finger_move(target, to.x, to.y) }
      tab.finger_up()
    }
  }
}

pub fn drag(tab: BrowserTab, x: F64, y: F64, to_x: F64, to_y: F64, device: Device = :mouse) {
  stroke(tab, device, sheet, pixels(tab, x, y), pixels(tab, to_x, to_y))
}

pub fn tap(tab: BrowserTab, x: F64, y: F64, device: Device = :mouse) {
  drag(tab, x, y, x, y, device: device)
}

pub fn tap_with(tab: BrowserTab, tool: Str, x: F64, y: F64) {
  tab.click(tool)
  tap(tab, x, y)
}

pub fn point_at(tab: BrowserTab, x: F64, y: F64) {
  at = pixels(tab, x, y)
  tab.point_at(sheet, at.x, at.y)
}

pub fn hold_key(tab: BrowserTab, key: Str, repeats: Int = 3) {
  tab.key_down(key)
  for _ in 0..repeats { tab.key_repeat(key) }
  tab.key_up(key)
}

pub fn spell(tab: BrowserTab, name: Str) {
  tab.type("Name to spell", name)
  tab.click("String it")
}

pub fn enter_details(tab: BrowserTab, strength: Str, volume: Str) {
  tab.type("Strength", strength)
  tab.type("Volume", volume)
  tab.type("Bottled", "2027-01-08")
}

// Reading what it shows.

pub const bare_paper = "#f6efd9"
pub const twine = "#a9683a"

pub fn color_at(tab: BrowserTab, x: F64, y: F64) -> Text {
  at = pixels(tab, x, y)
  color = tab.color_at(css("canvas"), at.x, at.y)
  "#{color.r.hex(2)}{color.g.hex(2)}{color.b.hex(2)}"
}

pub fn tally(tab: BrowserTab) -> Text { tab.texts(css(".tally")).join("") }
pub fn status(tab: BrowserTab) -> Text { tab.texts(css("footer strong")).join("") }
pub fn is_asking(tab: BrowserTab) -> Bool { tab.is_visible("Replace your drawing?") }

// Reading what it saves.

pub fn saved_by(tab: BrowserTab, button: Str) -> TestFile {
  tab.click(button)
  tab.downloads().last() else panic("nothing was saved")
}

pub fn saved_svg(tab: BrowserTab) -> Text { saved_by(tab, "Save SVG").text() }
pub fn saved_page(tab: BrowserTab) -> Text { saved_by(tab, "Save page").text() }

// Each line of words in an SVG.
pub fn lines_in(file: Str) -> List<Text> {
  file.split_text("</text>").list().filter_map(part => {
    if part.contains("<text ") { Text(try part.cut_last('>').1) } else { none }
  })
}

pub fn occurrences(text: Str, part: Str) -> Int { text.split_text(part).list().size - 1 }

pub fn stored_garden(tab: BrowserTab) -> Garden {
  json.decode<Garden>(tab.stored(:local, "garden") else panic("no garden was saved"))
}

// A pointer's place is rounded on its way to the page.
pub fn is_at(point: Point, x: F64, y: F64) -> Bool { point.distance(Point(x, y)) < 1.0 }

pub fn runs(tab: BrowserTab, wire: Int, x: F64, y: F64, to_x: F64, to_y: F64) -> Bool {
  stored_garden(tab).wires[wire].beads is [first, .., last]
    and is_at(first, x, y)
    and is_at(last, to_x, to_y)
}
