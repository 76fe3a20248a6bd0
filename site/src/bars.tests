// The toolbar, and the words below the sheet.
import test_tabs { css }
import ./helpers { drag, open_empty, open_page, tap }

with test_tabs

test "every button of the toolbar is on a phone's screen" {
  width = each(320, 390)
  tab = open_page()
  tab.resize(width, 700)
  boxes = tab.bounding_boxes(css(".toolbar button"))
  expect boxes.size == 10 and not tab.overflows_horizontally(css("html"))
  for i, box in boxes {
    expect box.x >= 0.0 and box.x + box.width <= F64(width) and box.width >= 32.0
    expect boxes[..i].all(other => not other.overlaps(box))
  }
}

test "the page says when a shoot has found nothing, until it's given a wire" {
  tab = open_empty()
  tab.click("Shoot")
  tap(tab, 400.0, 700.0)
  tab.click("Finish growing")
  expect tab.has_text(css(".hint"), "1 shoot found nothing to hold.")
  tab.click("Wire")
  drag(tab, 425.0, 600.0, 425.0, 200.0)
  tab.click("Finish growing")
  expect not tab.has_text(css(".hint"), "found nothing")
}

test "a shoot has found nothing only if neither its start nor its bud has touched a wire" {
  set_time_limit(120s)
  (wire, shoot, is_stranded) = each(
    ([300.0, 500.0, 900.0, 500.0], [600.0, 499.0], false),
    ([300.0, 500.0, 900.0, 500.0], [600.0, 480.0], true),
    ([400.0, 390.0, 700.0, 260.0], [700.0, 700.0], false),
    ([400.0, 340.0, 700.0, 210.0], [700.0, 700.0], true),
  )

  tab = open_empty()
  drag(tab, wire[0], wire[1], wire[2], wire[3])
  tab.click("Shoot")
  drag(tab, 600.0, shoot[0], 600.0, shoot[1])
  tab.click("Finish growing")
  expect tab.has_text(css(".hint"), "found nothing to hold") == is_stranded
}
