// When a frame or a name asks before it replaces the garden, and what each answer does.
import test_tabs { css }
import ./helpers { is_asking, open_drawing, saved_svg, spell, tally }

with test_tabs

test "a frame asks before it replaces a drawing, and Keep it keeps it" {
  tab = open_drawing()
  drawing = saved_svg(tab)
  tab.click("Wreath")
  expect is_asking(tab) and tab.is_focused("Keep it")
  expect tab.has_text(
    css("dialog"),
    "Undo can bring it back only until the page is reloaded or closed.",
  )
  tab.click("Keep it")
  expect not is_asking(tab) and saved_svg(tab) == drawing
  tab.click("Undo")
  expect tally(tab) == "1 wire"
}

test "a name asks after a reload too, and Replace is one step of Undo" {
  tab = open_drawing()
  drawing = saved_svg(tab)
  tab.reload()
  spell(tab, "ALE")
  expect is_asking(tab)
  tab.click("Replace")
  expect tally(tab) == "6 wires · 6 vines"
  tab.click("Undo")
  expect saved_svg(tab) == drawing and tab.is_disabled("Undo")
  tab.click("Wreath")
  expect is_asking(tab)
}
