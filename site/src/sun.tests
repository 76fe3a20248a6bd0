// The sun, and the top of the sheet round it.
import test_tabs { BrowserTab }
import ./helpers {
  Device, Screen, drag, open_empty, open_page, pixels, runs, saved_svg, sheet, stroke, tally, tap,
}
import ./rules/point { Point }

with test_tabs

// The middle of the sun, and its radius. It runs from one end of its slider to the other.
fn sun_of(tab: BrowserTab) -> (Point, F64) {
  (box, slider) = (tab.bounding_box(sheet), tab.bounding_box("Sun"))
  radius = slider.height / 2.0
  share = ((tab.value("Sun").to_float() else panic("the sun is a number")) + 75.0) / 150.0
  across = radius + share * (slider.width - slider.height)
  (Point(slider.x - box.x + across, slider.y - box.y + radius), radius)
}

test "a wire can be strung from near the top edge, and the sun stays" {
  (screen, device, y) = each((Screen.desktop, Device.mouse, 20.0), (:phone, :finger, 60.0))
  tab = open_empty(screen: screen)
  drag(tab, 900.0, y, 900.0, 560.0, device: device)
  expect tab.value("Sun") == "-40" and tally(tab) == "1 wire"
  expect runs(tab, 0, 900.0, y, 900.0, 560.0)
}

test "a tap with Remove near the top edge changes nothing" {
  tab = open_page()
  for step in ["Border", "Finish growing", "Remove"] { tab.click(step) }
  border = saved_svg(tab)
  tap(tab, 900.0, 10.0)
  expect tab.value("Sun") == "-40" and saved_svg(tab) == border
}

test "wherever the sun is, a stroke from on it moves it, and one from anywhere else uses the tool" {
  set_time_limit(120s)
  (screen, device) = each((Screen.desktop, Device.mouse), (:phone, :finger))
  angle = each("-75", "-40", "60")
  tab = open_empty(screen: screen)
  tab.type("Sun", angle)
  ((sun, radius), end) = (sun_of(tab), pixels(tab, 600.0, 500.0))
  beside = [Point(-6.0 - radius, 0.0), Point(6.0 + radius, 0.0), Point(0.0, 6.0 + radius)]
  starts = beside.map(it => sun + it) + [10.0, 600.0, 1190.0].map(x => pixels(tab, x, 10.0))

  var wires = 0
  for start in starts {
    if start.x < 0.0 or start.distance(sun) <= radius { continue }
    stroke(tab, device, sheet, start, end)
    wires += 1
    expect tab.value("Sun") == angle and tally(tab) == wires.with_noun("wire", "wires")
  }

  stroke(tab, device, sheet, sun, Point(end.x, sun.y))
  expect wires >= 4 and tab.value("Sun") == "0" and tally(tab) == "{wires} wires"
}
