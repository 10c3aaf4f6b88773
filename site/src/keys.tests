import test_tabs { BrowserTab, css, role, wait }
import ./player { leave, open_round, remark, small_window }

with test_tabs

test "Esc pauses while the tooltip that names it is showing" {
  tab = open_round(:dawn, window: small_window).tab
  tab.hover("Pause")
  wait(500ms)
  expect tab.is_visible(role(:tooltip))
  tab.press("escape")
  expect tab.is_visible(role(:dialog, "Paused"))
}

// Rests the mouse or the focus on a control, for long enough that any tooltip appears.
fn rest_on(tab: BrowserTab, control: Str, uses_mouse: Bool) {
  if uses_mouse {
    tab.hover(css("canvas"))
    tab.hover(control)
  } else {
    tab.focus(css(".run"))
    for _ in 0..tab.count(css("button")) {
      if tab.is_focused(control) { break }
      tab.press("tab")
    }

    expect tab.is_focused(control)
  }

  wait(400ms)
  expect tab.is_visible(role(:tooltip)) == (tab.attribute(control, "data-tip") is not none)
}

test "each key does its job at the first press, whichever control the mouse or the focus is on" {
  set_time_limit(3m)
  tab = open_round(:dawn, window: small_window).tab
  control = each(css(".run"), "Set off now", "Pause", "Mute")
  uses_mouse = each(true, false)

  rest_on(tab, control, uses_mouse)
  tab.press("m")
  expect tab.attribute("Mute", "aria-pressed") == "true"

  rest_on(tab, control, uses_mouse)
  tab.press("space")
  expect remark(tab).starts_with("Too short a run.")

  rest_on(tab, control, uses_mouse)
  tab.press("r")
  expect remark(tab).starts_with("Hold the button")

  rest_on(tab, control, uses_mouse)
  tab.press("escape")
  expect tab.is_visible(role(:dialog, "Paused"))
  wait(400ms)
  tab.press("escape")
  expect tab.count(role(:dialog)) == 0
}

test "Esc that's held down leaves the game paused" {
  tab = open_round(:dawn).tab
  tab.key_down("escape")
  tab.key_repeat("escape")
  tab.key_up("escape")
  expect tab.is_visible(role(:dialog, "Paused"))
}

type Screen = round | round_with_focus_on_mute | paused | results

fn open_screen(screen: Screen) -> BrowserTab {
  tab = open_round(:dawn).tab
  match screen {
    :round => {}
    :round_with_focus_on_mute => tab.focus("Mute")
    :paused => tab.click("Pause")
    :results => leave(tab)
  }

  tab
}

fn all_that_shows(tab: BrowserTab) -> (Text, Text?) {
  (tab.screen(), tab.attribute(css("[data-tip=Mute]"), "aria-pressed"))
}

test "a key that's held down acts once, on any screen" {
  set_time_limit(3m)
  tab = open_screen(Screen.all[each(0..Screen.all.size)])
  key = each("escape", "enter", "space", "r", "m", "2")
  tab.key_down(key)
  after_press = all_that_shows(tab)
  for _ in 0..2 {
    tab.key_repeat(key)
    expect all_that_shows(tab) == after_press
  }
}
