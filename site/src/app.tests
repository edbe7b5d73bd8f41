import test_tabs { css, open_tab, wait }

test "the field is painted on the canvas" with test_tabs {
  tab = open_tab("/")
  wait(100ms)
  size = tab.bounding_box(css("canvas"))
  expect tab.color_at(css("canvas"), size.width / 2.0, size.height / 2.0).a == 255
  expect tab.color_at(css("canvas"), 1.0, 1.0).a == 0
}
