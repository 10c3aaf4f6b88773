import test_tabs { BrowserTab, css, role, wait }
import ./player { remark, start_playing }

with test_tabs

test "Esc pauses while the tooltip that names it is showing" {
  tab = start_playing()
  tab.resize(480, 270)
  tab.hover("Pause")
  wait(500ms)
  expect tab.is_visible(role(:tooltip))
  tab.press("escape")
  expect tab.is_visible(role(:dialog, "Paused"))
}

// Rests the mouse or the focus on a control, for long enough that any tooltip appears.
fn rest_on(tab: BrowserTab, control: Str, uses_mouse: Bool) {
  if uses_mouse {
    tab.hover(css("canvas"))
    tab.hover(control)
  } else {
    tab.focus(css(".run"))
    for _ in 0..tab.count(css("button")) {
      if tab.is_focused(control) { break }
      tab.press("tab")
    }

    expect tab.is_focused(control)
  }

  wait(400ms)
  expect tab.is_visible(role(:tooltip)) == (tab.attribute(control, "data-tip") is not none)
}

test "each key does its job at the first press, whichever control the mouse or the focus is on" {
  set_time_limit(3m)
  tab = start_playing()
  tab.resize(480, 270)
  control = each(css(".run"), "Set off now", "Pause", "Mute")
  uses_mouse = each(true, false)

  rest_on(tab, control, uses_mouse)
  tab.press("m")
  expect tab.attribute("Mute", "aria-pressed") == "true"

  rest_on(tab, control, uses_mouse)
  tab.press("space")
  expect remark(tab).starts_with("Too short a run.")

  rest_on(tab, control, uses_mouse)
  tab.press("r")
  expect remark(tab).starts_with("Hold the button")

  rest_on(tab, control, uses_mouse)
  tab.press("escape")
  expect tab.is_visible(role(:dialog, "Paused"))
  wait(400ms)
  tab.press("escape")
  expect tab.count(role(:dialog)) == 0
}

test "Esc that's held down leaves the game paused" {
  tab = start_playing()
  tab.key_down("escape")
  tab.key_repeat("escape")
  tab.key_up("escape")
  expect tab.is_visible(role(:dialog, "Paused"))
}
