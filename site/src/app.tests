import test_tabs { TestColor, css, open_tab, wait }
import ./player { climb_time, open_round, run_pip }

with test_tabs

test "the lake is painted, with a warm horizon under a dark sky" {
  tab = open_tab("/")
  wait(100ms)
  expect tab.color_at(css("canvas"), 640.0, 20.0).r < 60
  expect tab.color_at(css("canvas"), 1120.0, 448.0).r > 200
}

test "the leader comes around over the lake" {
  tab = open_round(:dawn).tab

  // After 5 seconds, or 450 ticks, the leader is 1550 cm past the start. That's (575, 415) in the
  // picture, and (460, 376) in the window.
  wait(4s)
  expect tab.color_at(css("canvas"), 458.0, 376.0).g < 200
  wait(1s)
  expect tab.color_at(css("canvas"), 458.0, 376.0).g > 240
}

test "the gap that the swan would take lights up, and then has the swan in it" {
  tab = open_round(:dawn).tab
  run_pip(() => tab.key_down("space"))

  // At tick 630, the first places are at x = 966, and at y = 379 and 451.
  expect tab.color_at(css("canvas"), 773.0, 333.0) is TestColor { r: 220..=255, b: 0..=60, .. }
  expect tab.color_at(css("canvas"), 773.0, 418.0).r < 160
  tab.key_up("space")

  // At tick 738, they have moved on to x = 1258.
  wait(climb_time)
  expect tab.color_at(css("canvas"), 1003.0, 347.0).g > 240
  expect tab.color_at(css("canvas"), 1003.0, 418.0).g < 160
}

test "random use breaks nothing" {
  set_time_limit(3m)
  tab = open_round(:dawn).tab
  tab.resize(640, 400)
  tab.run_random_steps(40)
}
