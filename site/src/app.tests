import test_tabs { css, open_tab, wait }

with test_tabs

test "the lake is painted, with a warm horizon under a dark sky" {
  tab = open_tab("/")
  wait(100ms)
  expect tab.color_at(css("canvas"), 640.0, 20.0).r < 60
  expect tab.color_at(css("canvas"), 896.0, 465.0).r > 200
}

test "the leader comes around over the lake" {
  tab = open_tab("/")

  // After 5 seconds, or 450 ticks, the leader is 1550 cm past the start. That's (575, 415) in the
  // picture, and (460, 376) in the window.
  wait(4s)
  expect tab.color_at(css("canvas"), 458.0, 376.0).g < 200
  wait(1s)
  expect tab.color_at(css("canvas"), 458.0, 376.0).g > 240
}
