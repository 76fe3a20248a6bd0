// Save PNG and Save SVG.
import test_tabs
import ./helpers { occurrences, open_empty, open_page, saved_by, saved_svg, tally }

with test_tabs

test "the SVG has the words, and as many leaves and cones as the page says" {
  tab = open_page()
  tab.click("Finish growing")
  tab.type("Title", "Malt & <Hops>")
  file = saved_svg(tab)
  (leaves, cones) = (occurrences(file, "#leaf-"), occurrences(file, "#cone-"))
  expect tally(tab) == "6 wires · 6 vines · {leaves} leaves · {cones} cones"
  expect occurrences(file, "#peg-") == 12
  expect file.contains(">Malt &amp; &lt;Hops&gt;</text>")
}

test "the paper can be left out" {
  tab = open_page()
  tab.click("Stout")
  expect saved_svg(tab).contains("fill='#1c1410'")
  tab.click("Leave out the paper")
  expect not saved_svg(tab).contains("fill='#1c1410'")
}

test "the files have their names, and a reload keeps the paper but not that it's left out" {
  set_time_limit(120s)
  tab = open_empty()
  for step in ["Pause", "Stout", "Leave out the paper"] { tab.click(step) }
  expect tab.is_checked("Leave out the paper")
    and saved_by(tab, "Save SVG").name == "hops-label.svg"
  for step in ["Print labels", "Next page"] { tab.click(step) }
  expect saved_by(tab, "Save page").name == "hops-labels-page-2.svg"
  tab.reload()
  expect tab.attribute("Stout", "aria-pressed") == "true"
    and not tab.is_checked("Leave out the paper")
}

test "the PNG is large enough to print" {
  tab = open_page()
  tab.click("Save PNG")
  expect tab.downloads().size == 1
  file = tab.downloads()[0]
  expect file.name == "hops-label.png" and file.body.be32(16) == 3600 and file.body.be32(20) == 2400
}

test "with the paper left out, a blank PNG is the same whichever paper is chosen" {
  set_time_limit(120s)
  tab = open_empty()
  for field in ["Title", "Subtitle"] { tab.type(field, "") }
  for saved, step in ["Leave out the paper", "Stout", "Leave out the paper"] {
    tab.click(step)
    tab.click("Save PNG")
    expect tab.downloads().size == saved + 1
  }

  files = tab.downloads()
  expect files[0] == files[1] and files[1] != files[2]
}

test "a title that's pasted with a slide's line break still saves as XML" {
  tab = open_empty()
  tab.paste("Title", "\u{b}No. 2")
  expect not saved_svg(tab).contains("\u{b}")
}

test "a title that's spaced out keeps its gaps in the SVG" {
  tab = open_empty()
  tab.type("Title", "P A L E   A L E")
  expect saved_svg(tab).contains("xml:space='preserve'>P A L E   A L E</text>")
}
