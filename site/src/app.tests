import test_tabs { css, open_tab }

test "the page draws a court, with a pale front wall" with test_tabs {
  tab = open_tab("/")
  box = tab.bounding_box(css("#court"))
  expect tab.color_at(css("#court"), box.width * 0.5, box.height * 0.3).r > 240
}
