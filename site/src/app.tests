import test_tabs { css, open_tab, wait }

with test_tabs

test "the lake is painted, with a warm horizon under a dark sky" {
  tab = open_tab("/")
  wait(100ms)
  expect tab.color_at(css("canvas"), 640.0, 20.0).r < 60
  expect tab.color_at(css("canvas"), 896.0, 465.0).r > 200
}
