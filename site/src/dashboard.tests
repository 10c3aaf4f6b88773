import test_tabs { css, wait }
import ./player {
  climb_time, figures, open_climb, open_round, pip_joined, remark, run_pip, send_pip, small_window,
}

with test_tabs

test "a well-timed run joins the flock, and the figures follow" {
  tab = open_round(:dawn).tab
  expect figures(tab) == ["7", "100%", "1,000 km"]
  send_pip(tab)
  expect remark(tab) == pip_joined

  // The work is 1000 + 7 × 60 = 1420, of 1700. That's 1197 km, and the join was clean.
  expect figures(tab) == ["7", "84%", "1,207 km"]
  expect tab.name_of(css("canvas"))
    == "Greta leads. Pip is first on the high wing. 2 swans have no place."
  wait(3s)
  expect figures(tab) == ["6", "84%", "1,197 km"]
}

test "the button says what to do at each stage" {
  tab = open_round(:dawn).tab
  expect tab.texts(css(".run > *")) == ["Hold to run", "Pip, 7 kg, needs 28 m"]
  tab.key_down("enter")
  wait(1400ms)
  expect tab.is_visible("Keep holding")
  wait(300ms)
  expect tab.is_visible("Let go to fly")
  tab.key_up("enter")
  expect tab.is_visible("Wait…")
  wait(4400ms)
  expect remark(tab) == "Pip returns to the lake. The gap hadn't come yet, so start later."
  expect tab.texts(css(".run > *")) == ["Hold to run", "Alba, 8 kg, needs 32 m"]
}

test "a run takes as long when the frames don't line up with the ticks" {
  set_time_limit(2m)
  tab = open_round(:dawn, window: small_window).tab
  tab.set_frame_rate(each(25, 60))
  wait(100ms)

  // Pip can fly after 137 ticks, or 1.52 seconds.
  tab.key_down("space")
  wait(1450ms)
  expect tab.is_visible("Keep holding")
  wait(150ms)
  expect tab.is_visible("Let go to fly")
}

test "the mouse works on the button and on the picture, even if it strays" {
  set_time_limit(2m)
  tab = open_round(:dawn).tab
  tab.hover(each(css(".run"), css("canvas")))
  run_pip(() => tab.pointer_down())
  tab.point_at(css(".figures"), 5.0, 5.0)
  tab.pointer_up()
  wait(climb_time)
  expect remark(tab) == pip_joined
}

test "a click is too short a run" {
  tab = open_round(:dawn).tab
  tab.click(css(".run"))
  expect remark(tab) == "Too short a run. Pip needs 28 m of lake to fly."
}

test "a key that's never let go runs out of lake, and its repeats don't start another run" {
  tab = open_round(:dawn).tab
  tab.key_down("space")
  wait(8s)
  tab.key_repeat("space")
  expect remark(tab) == "Pip ran out of lake. Let go before the reeds."
  expect tab.is_visible("Hold to run")
}

test "a second finger or a key doesn't end a run, and an interrupted touch doesn't lift off" {
  tab = open_round(:dawn).tab
  tab.finger_down(css("canvas"), 600.0, 300.0)
  wait(2s)
  tab.finger_down(css("canvas"), 700.0, 300.0, finger: 2)
  tab.finger_up(finger: 2)
  tab.press("space")
  expect tab.is_visible("Let go to fly")
  tab.cancel_touch()
  expect remark(tab) == "The run was interrupted, so Pip goes back to the start."
}

test "no key, click or touch during a climb costs the swan its gap" {
  tab = open_climb()
  for key in ["space", "enter"] { tab.press(key) }
  for target in [css(".run"), css("canvas")] {
    tab.click(target)
    tab.finger_down(target, 40.0, 20.0)
    tab.cancel_touch()
  }

  expect remark(tab) == "Pip is off the water…" and tab.is_visible("Wait…")

  // Nor does a key that's still down when Pip joins start Alba's run, or end it.
  tab.key_down("space")
  wait(900ms)
  tab.key_repeat("space")
  tab.key_up("space")
  expect remark(tab) == pip_joined
  expect tab.texts(css(".run > *")) == ["Hold to run", "Alba, 8 kg, needs 32 m"]
}

test "a touch that's taken away from the button calls off its run" {
  tab = open_round(:dawn).tab
  tab.finger_down(css(".run"), 40.0, 20.0)
  wait(2s)
  tab.cancel_touch()
  expect remark(tab) == "The run was interrupted, so Pip goes back to the start."
}
