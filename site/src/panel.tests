import test_tabs { role }
import ./helpers { bare_paper, color_at, open_page, twine }

with test_tabs

test "a frame takes the place of the name that the page opens with" {
  tab = open_page()
  expect color_at(tab, 100.0, 250.0) == twine and color_at(tab, 222.0, 395.0) == bare_paper
  tab.click("Wreath")
  expect color_at(tab, 100.0, 250.0) == bare_paper and color_at(tab, 222.0, 395.0) == twine
}

test "a name is strung" {
  tab = open_page()
  tab.type("Name to spell", "i")
  tab.press("enter")
  expect color_at(tab, 600.0, 200.0) == twine and color_at(tab, 100.0, 250.0) == bare_paper
}

test "a name that can't be strung is explained, and the garden is kept" {
  tab = open_page()
  tab.click("String it")
  expect tab.texts(role(:alert)) == ["Type a name first."]
  tab.type("Name to spell", "Zoë")
  expect tab.count(role(:alert)) == 0
  tab.click("String it")
  expect tab.has_text(role(:alert), "no wire shape for “ë”")
  tab.type("Name to spell", "Wolfeschlegelstein")
  tab.click("String it")
  expect tab.has_text(role(:alert), "too long") and color_at(tab, 100.0, 250.0) == twine
}
