// Frames, names and the settings beside the sheet.
import test_tabs { BrowserTab, role }
import ./art/paper { Paper }
import ./helpers {
  bare_paper, color_at, drag, enter_details, is_asking, lines_in, open_empty, open_page, saved_svg,
  spell, status, tally, twine,
}

with test_tabs

fn details_shown(tab: BrowserTab) -> List<Text> { lines_in(saved_svg(tab))[2..] }

test "a frame takes the place of the name that the page opens with" {
  tab = open_page()
  expect color_at(tab, 120.0, 250.0) == twine and color_at(tab, 222.0, 395.0) == bare_paper
  tab.click("Wreath")
  expect color_at(tab, 120.0, 250.0) == bare_paper and color_at(tab, 222.0, 395.0) == twine
}

test "the first garden has its own leaf size, and grows the same each time" {
  tab = open_page()
  for step in ["Pause", "Finish growing"] { tab.click(step) }
  expect tally(tab) == "6 wires · 6 vines · 152 leaves · 64 cones"
    and tab.value("Leaf size") == "31"
}

test "each frame sets the leaf size and the words' place, and grows the same each time" {
  set_time_limit(120s)
  (frame, leaf_size, words_at, grown) = each(
    ("Wreath", "42", "middle", "2 wires · 2 vines · 98 leaves · 29 cones"),
    ("Border", "42", "middle", "4 wires · 4 vines · 141 leaves · 30 cones"),
    ("Arch", "42", "middle", "4 wires · 4 vines · 135 leaves · 30 cones"),
    ("Hop yard", "36", "bottom", "10 wires · 8 vines · 208 leaves · 44 cones"),
    ("Empty", "42", "top", ""),
  )

  tab = open_page()
  for step in ["Pause", frame] { tab.click(step) }
  tab.press("f")
  expect tally(tab) == grown
  expect tab.value("Leaf size") == leaf_size and tab.value("Words") == words_at
}

test "a name is strung" {
  tab = open_page()
  tab.type("Name to spell", "i")
  tab.press("enter")
  expect color_at(tab, 600.0, 200.0) == twine and color_at(tab, 120.0, 250.0) == bare_paper
}

test "a name is strung alike in either case, and with either kind of apostrophe" {
  tab = open_page()
  tab.click("Pause")
  spell(tab, "O’Hara")
  expect tally(tab) == "13 wires · 13 vines"
  curly = saved_svg(tab)
  tab.click("Empty")
  spell(tab, "o'hara")
  expect saved_svg(tab) == curly
}

test "a name that can't be strung is explained, and the garden is kept" {
  tab = open_page()
  tab.click("String it")
  expect tab.texts(role(:alert)) == ["Type a name first."]
  tab.type("Name to spell", "Zoë")
  expect tab.count(role(:alert)) == 0
  tab.click("String it")
  expect tab.has_text(role(:alert), "no wire shape for “ë”")
  tab.type("Name to spell", "Wolfeschlegelstein")
  tab.click("String it")
  expect tab.has_text(role(:alert), "too long") and color_at(tab, 120.0, 250.0) == twine
}

test "the paper can be changed" {
  tab = open_page()
  tab.click("Stout")
  expect color_at(tab, 60.0, 60.0) == "#1c1410" and color_at(tab, 120.0, 250.0) == "#d9954a"
}

test "the title is printed where it's put" {
  tab = open_empty()
  tab.type("Title", "█")
  expect color_at(tab, 600.0, 105.0) == "#4a2a16"
  tab.type("Words", "At the bottom")
  expect color_at(tab, 600.0, 105.0) == bare_paper and color_at(tab, 600.0, 650.0) == "#4a2a16"
}

test "moving the sun sets new cones, and a new leaf size grows new leaves" {
  tab = open_page()
  tab.click("Finish growing")
  (leafy, _) = tally(tab).cut_text(" leaves")
  tab.type("Sun", "60")
  expect tally(tab) == "{leafy} leaves" and status(tab) == "Ripening" and tab.value("Sun") == "60"
  tab.click("Finish growing")
  expect tally(tab).ends_with("cones")
  tab.type("Leaf size", "56")
  expect tally(tab) == "6 wires · 6 vines"
  tab.click("Finish growing")
  expect tally(tab).contains("leaves") and not tally(tab).starts_with(leafy)
  for _ in 0..2 { tab.click("Undo") }
  expect tab.value("Sun") == "-40" and tally(tab).starts_with(leafy)
}

test "words have plain paper round them in the thick of the hop yard, which loses nothing" {
  set_time_limit(120s)
  tab = open_page()
  for step in ["Hop yard", "Finish growing"] { tab.click(step) }
  tab.type("Words", "At the top")

  // These places are just under the title, among the leaves of the top wire.
  places = List.filled_by(8, i => 583.0 + 5.0 * F64(i))
  for field in ["Title", "Subtitle"] { tab.type(field, "") }
  expect places.count(x => color_at(tab, x, 150.0) != bare_paper) >= 4
  tab.type("Title", "█")
  for paper in Paper.all {
    tab.click(paper.label)
    expect places.all(x => color_at(tab, x, 150.0) == paper.color(:paper))
    expect places.any(x => color_at(tab, x, 170.0) != paper.color(:paper))
  }

  expect tally(tab) == "10 wires · 8 vines · 208 leaves · 44 cones"
}

test "a dot that stands by itself has plain paper round it too" {
  tab = open_empty()
  drag(tab, 605.0, 300.0, 605.0, 150.0)
  tab.type("Subtitle", "")
  expect color_at(tab, 605.0, 167.0) == twine
  tab.type("Subtitle", "·")
  expect color_at(tab, 605.0, 167.0) == bare_paper and color_at(tab, 605.0, 185.0) == twine
}

test "the details are saved in order, and last through a frame and a reload, in every tab" {
  set_time_limit(120s)
  (tab, other) = (open_page(), open_page())
  for step in ["Wreath", "Finish growing"] { tab.click(step) }
  enter_details(tab, "5", "500 ml")
  expect details_shown(tab) == ["5.0% ABV · 500 ml", "Bottled 8 Jan 2027"]
  tab.type("Volume", "")
  left: List<Text> = ["5.0% ABV · Bottled 8 Jan 2027"]
  expect details_shown(tab) == left
  tab.click("Arch")
  expect not is_asking(tab)
  tab.reload()
  expect details_shown(tab) == left and details_shown(other) == left
  expect other.value("Strength") == "5" and other.value("Bottled") == "2027-01-08"
  tab.type("Bottled", "")
  expect details_shown(tab) == ["5.0% ABV"]
}

test "the details are painted on the sheet, and aren't a step of Undo" {
  tab = open_page()
  tab.click("Pause")
  expect color_at(tab, 600.0, 750.0) == bare_paper
  tab.type("Volume", "█")
  expect color_at(tab, 600.0, 750.0) == "#4a2a16" and tab.is_disabled("Undo")
}

test "a refused strength or volume gets its limits, and shows on no label until it's mended" {
  set_time_limit(120s)
  (field, refused, limits) = each(
    ("Strength", "25.1", "from 0 to 25, with one decimal place at most"),
    ("Strength", "5.25", "from 0 to 25, with one decimal place at most"),
    ("Volume", "half a gallon", "up to 12 characters"),
  )

  tab = open_empty()
  tab.type(field, refused)
  expect tab.has_text(role(:alert), limits) and details_shown(tab).is_empty()
  tab.type(field, "0")
  expect tab.count(role(:alert)) == 0
  expect details_shown(tab) == [if field == "Strength" { "0.0% ABV" } else { "0" }]
}

test "a title that was saved before there were details opens with blank ones" {
  tab = open_empty()
  tab.store(:local, "label", `{"title": "Porter", "subtitle": "5%", "paper": "stout"}`)
  tab.reload()
  expect lines_in(saved_svg(tab)) == ["Porter", "5%"]
  for field in ["Strength", "Volume", "Bottled"] { expect tab.value(field) == "" }
}
