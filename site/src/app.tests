import test_tabs { css, open_tab, wait }

test "the lake is painted" with test_tabs {
  tab = open_tab("/")
  wait(50ms)
  expect tab.color_at(css("canvas"), 400.0, 400.0).a == 255
}
