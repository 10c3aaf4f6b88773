import test_tabs { css, wait }
import ./player { fill_high_wing, remark, start_playing }

with test_tabs

test "a finished flock sets off by itself, and the count rises to its range" {
  set_time_limit(3m)
  tab = start_playing()
  fill_high_wing(tab)
  expect remark(tab) == "Every swan has a place."
  expect tab.texts(css(".distance")) == ["0 km"]
  wait(10s)

  // The work is 1000 + 7 × 60 + 8 × 50 + 9 × 40 = 2180, of 3400. That's 1559 km, less two laps.
  expect tab.texts(css(".distance")) == ["1,539 km"]
}

test "the flock can't be sent off while a swan is running" {
  tab = start_playing()
  tab.key_down("space")
  expect tab.is_disabled("Set off now")
  tab.key_up("space")
  tab.click("Set off now")
  expect remark(tab) == "The flock sets off early."
  tab.click("Skip")
  expect tab.texts(css(".distance")) == ["1,000 km"]
}
