// Clean joins on the page, with runs that are timed to the tick.
import test_tabs { css, wait }
import ./player { climb_time, figures, leave, open_round, pip_joined, remark, small_window }

with test_tabs

// This is the round that README.md walks through.
test "a clean join counts as the swan joins, and three count in the results and the record" {
  set_time_limit(3m)
  player = open_round(:dawn, window: small_window)
  tab = player.tab
  player.run_at(386, 245)
  player.wait_for(730)
  expect figures(tab)[2] == "1,000 km"
  player.wait_for(731)
  expect figures(tab)[2] == "1,207 km" and tab.texts(css(".goals .met")) == ["1,200 km"]
  expect remark(tab) == pip_joined

  player.run_at(1419, 279)
  player.wait_for(1798)
  expect figures(tab) == ["6", "73%", "1,383 km"]
  player.run_at(2451, 313)
  player.wait_for(2864)
  tab.click("Skip")
  expect tab.texts(css(".distance")) == ["1,569 km"]
  expect tab.texts(css(".sums")) == [
    "A shared effort of 64% is good for 1,559 km, less 20 km for 2 laps of circling, plus 30 km for 3 clean joins.",
  ]
  tab.reload()
  expect tab.texts(css(".lake-dawn small")) == ["Best 1,569 km"]
}

test "a join that's only just clean wins a star, where one that isn't wins none" {
  set_time_limit(2m)
  (start, distance, stars) = each((392, "1,207 km", 1), (393, "1,197 km", 0), (380, "1,197 km", 0))
  player = open_round(:dawn, window: small_window)
  tab = player.tab
  player.run_at(start, 245)
  wait(climb_time)
  leave(tab)
  expect tab.texts(css(".distance")) == [distance] and tab.count(css(".results .won")) == stars
}

test "starting over forgets a clean join" {
  player = open_round(:dawn, window: small_window)
  tab = player.tab
  player.run_at(454, 281)
  wait(climb_time)
  expect figures(tab) == ["7", "100%", "1,010 km"]
  tab.press("r")
  expect figures(tab) == ["7", "100%", "1,000 km"]
}
