// Clean joins on the page, with runs that are timed to the tick.
import test_tabs { BrowserTab, css, wait }
import ./player { figures, leave, remark, run_at, start_playing, wait_for }

with test_tabs

fn open_small() -> BrowserTab {
  tab = start_playing()
  tab.resize(568, 320)
  tab
}

test "a clean join counts as the swan joins, and three count in the results and the record" {
  set_time_limit(3m)
  tab = open_small()
  var now = 0
  run_at(tab, :dawn, edit now, 386, 245)
  wait_for(tab, :dawn, edit now, 730)
  expect figures(tab)[2] == "1,000 km"
  wait_for(tab, :dawn, edit now, 731)
  expect figures(tab)[2] == "1,207 km" and tab.texts(css(".goals .met")) == ["1,200 km"]
  expect remark(tab) == "Pip is first on the high wing, and saves 40%. A clean join, worth 10 km."

  run_at(tab, :dawn, edit now, 1419, 279)
  run_at(tab, :dawn, edit now, 2451, 313)
  wait_for(tab, :dawn, edit now, 2864)
  tab.click("Skip")
  expect tab.texts(css(".distance")) == ["1,569 km"]
  expect tab.texts(css(".sums")) == [
    "A shared effort of 64% is good for 1,559 km, less 20 km for 2 laps of circling, plus 30 km for 3 clean joins.",
  ]
  tab.reload()
  expect tab.texts(css(".lake-dawn small")) == ["Best 1,569 km"]
}

test "a join that's only just clean wins a star, where one that isn't wins none" {
  set_time_limit(2m)
  (start, distance, stars) = each((392, "1,207 km", 1), (393, "1,197 km", 0), (380, "1,197 km", 0))
  tab = open_small()
  var now = 0
  run_at(tab, :dawn, edit now, start, 245)
  wait(1200ms)
  leave(tab)
  expect tab.texts(css(".distance")) == [distance] and tab.count(css(".results .won")) == stars
}

test "starting over forgets a clean join" {
  tab = open_small()
  var now = 0
  run_at(tab, :dawn, edit now, 454, 281)
  wait(1200ms)
  expect figures(tab) == ["7", "100%", "1,010 km"]
  tab.press("r")
  expect figures(tab) == ["7", "100%", "1,000 km"]
}
