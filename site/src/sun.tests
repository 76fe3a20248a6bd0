// The sun, and the top of the sheet round it.
import test_tabs { BrowserTab, css, wait }
import ./helpers { open_empty, open_page, runs, saved_svg, tally }
import ./rules/point { Point }

with test_tabs

// In pixels from the corner of the sheet, whose own places are 1200 across.
fn pixels(tab: BrowserTab, x: F64, y: F64) -> Point {
  Point(x, y) * (tab.bounding_box(css(".sheet")).width / 1200.0)
}

// Unlike the helpers' drag, this presses on whatever is there.
fn stroke(tab: BrowserTab, from: Point, to: Point, is_touch: Bool) {
  sheet = css(".sheet")
  if is_touch {
    tab.finger_down(sheet, from.x, from.y)
    tab.finger_move(sheet, to.x, to.y)
    tab.finger_up()
  } else {
    tab.point_at(sheet, from.x, from.y)
    tab.pointer_down()
    tab.point_at(sheet, to.x, to.y)
    tab.pointer_up()
  }
}

// A phone's window for a finger, and a desktop's for a mouse.
fn open_for(is_touch: Bool) -> BrowserTab {
  tab = open_empty()
  if is_touch { tab.resize(390, 800) } else { tab.resize(1400, 1000) }
  wait(500ms)
  tab
}

test "a wire can be strung from near the top edge, and the sun stays" {
  (is_touch, y) = each((false, 20.0), (true, 60.0))
  tab = open_for(is_touch)
  stroke(tab, pixels(tab, 900.0, y), pixels(tab, 900.0, 560.0), is_touch)
  expect tab.value("Sun") == "-40" and tally(tab) == "1 wire"
  expect runs(tab, 0, 900.0, y, 900.0, 560.0)
}

test "a tap with Remove near the top edge changes nothing" {
  tab = open_page()
  for step in ["Border", "Finish growing", "Remove"] { tab.click(step) }
  border = saved_svg(tab)
  stroke(tab, pixels(tab, 900.0, 10.0), pixels(tab, 900.0, 10.0), false)
  expect tab.value("Sun") == "-40" and saved_svg(tab) == border
}

// The middle of the sun, and its radius. It runs from one end of its slider to the other.
fn sun_of(tab: BrowserTab) -> (Point, F64) {
  (sheet, slider) = (tab.bounding_box(css(".sheet")), tab.bounding_box("Sun"))
  radius = slider.height / 2.0
  share = ((tab.value("Sun").to_float() else panic("the sun is a number")) + 75.0) / 150.0
  across = radius + share * (slider.width - slider.height)
  (Point(slider.x - sheet.x + across, slider.y - sheet.y + radius), radius)
}

test "wherever the sun is, a stroke from on it moves it, and one from anywhere else uses the tool" {
  set_time_limit(120s)
  (is_touch, angle) = (each(false, true), each("-75", "-40", "60"))
  tab = open_for(is_touch)
  tab.type("Sun", angle)
  ((sun, radius), end) = (sun_of(tab), pixels(tab, 600.0, 500.0))
  beside = [Point(-6.0 - radius, 0.0), Point(6.0 + radius, 0.0), Point(0.0, 6.0 + radius)]
  starts = beside.map(it => sun + it) + [10.0, 600.0, 1190.0].map(x => pixels(tab, x, 10.0))

  var wires = 0
  for start in starts {
    if start.x < 0.0 or start.distance(sun) <= radius { continue }
    stroke(tab, start, end, is_touch)
    wires += 1
    expect tab.value("Sun") == angle and tally(tab) == wires.with_noun("wire", "wires")
  }

  stroke(tab, sun, Point(end.x, sun.y), is_touch)
  expect wires >= 4 and tab.value("Sun") == "0" and tally(tab) == "{wires} wires"
}
