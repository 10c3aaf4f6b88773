// A press on the picture, on the run button or on a star's distance runs a swan.
import test_tabs { css, wait }
import ./player { climb_time, each_pointer, figures, open_round, pip_joined, remark, run_pip }
import ./rules/lakes { Lake }

with test_tabs

fn third_star() -> Text { css(".goals li", text: "1,490 km") }

test "a click is too short a run" {
  tab = open_round(:dawn).tab
  tab.click(css(".run"))
  expect remark(tab) == "Too short a run. Pip needs 28 m of lake to fly."
}

test "a right click starts no run" {
  tab = open_round(:dawn).tab
  tab.right_click(each(css("canvas"), css(".run"), third_star()))
  wait(100ms)
  expect tab.texts(css(".run strong")) == ["Hold to run"]
  expect remark(tab)
    == "Hold the button or Space just as a green gap crosses the start line from the left."
}

test "the mouse works on the button and on the picture, even if it strays" {
  set_time_limit(2m)
  tab = open_round(:dawn).tab
  tab.hover(each(css(".run"), css("canvas")))
  run_pip(() => tab.pointer_down())
  tab.point_at(css(".figures"), 5.0, 5.0)
  tab.pointer_up()
  wait(climb_time)
  expect remark(tab) == pip_joined
}

test "the mouse works on a star's distance, even if it strays onto the figures" {
  set_time_limit(2m)
  player = open_round(:dawn)
  tab = player.tab
  tab.hover(third_star())
  player.wait_for(386)
  tab.pointer_down()
  tab.point_at(css(".figures"), 5.0, 5.0)
  player.wait_for(631)
  tab.pointer_up()
  player.wait_for(730)
  expect remark(tab) == "Pip is off the water…"
  player.wait_for(731)
  expect remark(tab) == pip_joined and figures(tab)[2] == "1,207 km"
}

test "a finger can play on a phone, either way up" {
  set_time_limit(2m)
  tab = open_round(:dawn, window: each((360, 740), (740, 360))).tab
  run_pip(() => tab.finger_down(css(".run"), 40.0, 20.0))
  tab.finger_up()
  wait(climb_time)
  expect remark(tab) == pip_joined
}

test "a second finger or a key doesn't end a run, and an interrupted touch doesn't lift off" {
  tab = open_round(:dawn).tab
  tab.finger_down(css("canvas"), 600.0, 300.0)
  wait(2s)
  tab.finger_down(css("canvas"), 700.0, 300.0, finger: 2)
  tab.finger_up(finger: 2)
  tab.press("space")
  expect tab.is_visible("Let go to fly")
  tab.cancel_touch()
  expect remark(tab) == "The run was interrupted, so Pip goes back to the start."
}

test "a touch that's taken away from the button calls off its run" {
  tab = open_round(:dawn).tab
  tab.finger_down(css(".run"), 40.0, 20.0)
  wait(2s)
  tab.cancel_touch()
  expect remark(tab) == "The run was interrupted, so Pip goes back to the start."
}

test "a touch that's taken away from a star's distance calls off its run" {
  tab = open_round(:dawn, window: (390, 844), pointer: :touch).tab
  tab.finger_down(third_star(), 40.0, 10.0)
  wait(2s)
  expect tab.texts(css(".run strong")) == ["Let go to fly"]
  tab.cancel_touch()
  expect remark(tab) == "The run was interrupted, so Pip goes back to the start."
  wait(2s)
  expect tab.texts(css(".front")) == ["1 Pip 7 kg"]
  expect tab.texts(css(".run > *")) == ["Hold to run", "Pip, 7 kg, needs 28 m"]
  tab.finger_down(third_star(), 40.0, 10.0)
  expect tab.texts(css(".run strong")) == ["Keep holding"]
}

test "on an upright phone, a finger on a star's distance starts a run, and no button covers one" {
  set_time_limit(2m)
  (width, height) = each((390, 844), (320, 568))
  tab = open_round(each(Lake.dawn, Lake.aurora), pointer: :touch).tab
  tab.resize(width, height)
  for goal in tab.bounding_boxes(css(".goals li")) {
    tab.finger_down(css("main"), goal.x + goal.width / 2.0, goal.y + goal.height / 2.0)
    wait(300ms)
    expect tab.texts(css(".run strong")) == ["Keep holding"]
    tab.finger_up()
    expect remark(tab).starts_with("Too short a run.")
    expect tab.bounding_boxes(css("button")).filter(button => button.overlaps(goal)) == []
    tab.press("r")
  }
}

// A browser gives a tap to a button that's merely close by, so it isn't enough that none overlaps.
test "a press anywhere on a star's distance starts a run, and neither ends nor pauses the round" {
  set_time_limit(5m)
  pointer = each_pointer()
  tab = open_round(:aurora, pointer: pointer).tab
  for (width, height) in [(320, 560), (360, 640), (430, 932), (560, 320), (560, 560), (1280, 720)] {
    tab.resize(width, height)
    for goal in tab.bounding_boxes(css(".goals li")) {
      for (across, down) in [(0.02, 0.05), (0.5, 0.05), (0.98, 0.05), (0.98, 0.95)] {
        (x, y) = (goal.x + across * goal.width, goal.y + down * goal.height)
        if pointer == :touch {
          tab.finger_down(css("main"), x, y)
          tab.finger_up()
        } else {
          tab.point_at(css("main"), x, y)
          tab.pointer_down()
          tab.pointer_up()
        }

        expect remark(tab) == "Too short a run. Liv needs 32 m of lake to fly."
        expect tab.count(css("dialog")) == 0
        tab.press("r")
      }
    }
  }
}
