import test_tabs { css, open_tab }

test "the page opens with wires on paper" with test_tabs {
  tab = open_tab("/")
  expect tab.color_at(css("canvas"), 5.0, 5.0).r == 0xf6
  expect tab.color_at(css("canvas"), 100.0, 250.0).r == 0xa9
}
