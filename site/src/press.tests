// A press on the picture, on the run button or on a star's distance runs a swan.
import test_tabs { css, wait }
import ./player { figures, open_round, pip_joined, remark }

with test_tabs

fn third_star() -> Text { css(".goals li", text: "1,490 km") }

test "a right click starts no run" {
  tab = open_round(:dawn).tab
  tab.right_click(each(css("canvas"), css(".run"), third_star()))
  wait(100ms)
  expect tab.texts(css(".run strong")) == ["Hold to run"]
  expect remark(tab)
    == "Hold the button or Space just as a green gap crosses the start line from the left."
}

test "a touch that's taken away from a star's distance calls off its run" {
  tab = open_round(:dawn, window: (390, 844), pointer: :touch).tab
  tab.finger_down(third_star(), 40.0, 10.0)
  wait(2s)
  expect tab.texts(css(".run strong")) == ["Let go to fly"]
  tab.cancel_touch()
  expect remark(tab) == "The run was interrupted, so Pip goes back to the start."
  wait(2s)
  expect tab.texts(css(".front")) == ["1 Pip 7 kg"]
  expect tab.texts(css(".run > *")) == ["Hold to run", "Pip, 7 kg, needs 28 m"]
  tab.finger_down(third_star(), 40.0, 10.0)
  expect tab.texts(css(".run strong")) == ["Keep holding"]
}

test "the mouse works on a star's distance, even if it strays onto the figures" {
  set_time_limit(2m)
  player = open_round(:dawn)
  tab = player.tab
  tab.hover(third_star())
  player.wait_for(386)
  tab.pointer_down()
  tab.point_at(css(".figures"), 5.0, 5.0)
  player.wait_for(631)
  tab.pointer_up()
  player.wait_for(730)
  expect remark(tab) == "Pip is off the water…"
  player.wait_for(731)
  expect remark(tab) == pip_joined and figures(tab)[2] == "1,207 km"
}
