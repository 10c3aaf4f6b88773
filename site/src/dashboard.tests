import test_tabs { css, wait }
import ./player { figures, open_climb, open_round, pip_joined, remark, send_pip, small_window }

with test_tabs

test "a well-timed run joins the flock, and the figures follow" {
  tab = open_round(:dawn).tab
  expect figures(tab) == ["7", "100%", "1,000 km"]
  send_pip(tab)
  expect remark(tab) == pip_joined

  // The work is 1000 + 7 × 60 = 1420, of 1700. That's 1197 km, and the join was clean.
  expect figures(tab) == ["7", "84%", "1,207 km"]
  expect tab.name_of(css("canvas"))
    == "Greta leads. Pip is first on the high wing. 2 swans have no place."
  wait(3s)
  expect figures(tab) == ["6", "84%", "1,197 km"]
}

test "the button says what to do at each stage" {
  tab = open_round(:dawn).tab
  expect tab.texts(css(".run > *")) == ["Hold to run", "Pip, 7 kg, needs 28 m"]
  tab.key_down("enter")
  wait(1400ms)
  expect tab.is_visible("Keep holding")
  wait(300ms)
  expect tab.is_visible("Let go to fly")
  tab.key_up("enter")
  expect tab.is_visible("Wait…")
  wait(4400ms)
  expect remark(tab) == "Pip returns to the lake. The gap hadn't come yet, so start later."
  expect tab.texts(css(".run > *")) == ["Hold to run", "Alba, 8 kg, needs 32 m"]
}

test "a run takes as long when the frames don't line up with the ticks" {
  set_time_limit(2m)
  tab = open_round(:dawn, window: small_window).tab
  tab.set_frame_rate(each(25, 60))
  wait(100ms)

  // Pip can fly after 137 ticks, or 1.52 seconds.
  tab.key_down("space")
  wait(1450ms)
  expect tab.is_visible("Keep holding")
  wait(150ms)
  expect tab.is_visible("Let go to fly")
}

test "a key that's never let go runs out of lake, and its repeats don't start another run" {
  tab = open_round(:dawn).tab
  tab.key_down("space")
  wait(8s)
  tab.key_repeat("space")
  expect remark(tab) == "Pip ran out of lake. Let go before the reeds."
  expect tab.is_visible("Hold to run")
}

test "no key, click or touch during a climb costs the swan its gap" {
  tab = open_climb()
  for key in ["space", "enter"] { tab.press(key) }
  for target in [css(".run"), css("canvas")] {
    tab.click(target)
    tab.finger_down(target, 40.0, 20.0)
    tab.cancel_touch()
  }

  expect remark(tab) == "Pip is off the water…" and tab.is_visible("Wait…")

  // Nor does a key that's still down when Pip joins start Alba's run, or end it.
  tab.key_down("space")
  wait(900ms)
  tab.key_repeat("space")
  tab.key_up("space")
  expect remark(tab) == pip_joined
  expect tab.texts(css(".run > *")) == ["Hold to run", "Alba, 8 kg, needs 32 m"]
}
