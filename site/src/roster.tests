import test_tabs { BrowserTab, css, wait }
import ./player {
  climb_time, figures, hold_space, open_round, pip_joined, remark, run_pip, small_window,
  swan_button,
}
import ./rules/place { Place }

with test_tabs

// What a screen reader calls each button.
fn roster(tab: BrowserTab) -> List<Text> {
  List.filled_by(tab.count(css(".roster button")), i => tab.name_of(swan_button(i + 1)))
}

fn runner(tab: BrowserTab) -> Text { tab.texts(css(".run small")).join("") }

const dawn_opening: List<Text> = ["1 Pip, 7 kg, in front", "2 Alba, 8 kg", "3 Otto, 9 kg"]

test "the buttons are numbered in the opening order, which a call doesn't change" {
  tab = open_round(:tarn).tab
  buttons: List<Text> = [
    "1 Magnus 12 kg", "2 Tansy 7 kg", "3 Bruno 13 kg", "4 Dot 6 kg", "5 Edda 11 kg",
  ]
  expect tab.texts(css(".roster button")) == buttons
  expect tab.texts(css(".front")) == ["1 Magnus 12 kg"]
  tab.press("5")
  expect tab.texts(css(".roster button")) == buttons
  expect tab.texts(css(".front")) == ["5 Edda 11 kg"] and runner(tab) == "Edda, 11 kg, needs 44 m"
}

test "a click, a tap or a key calls a swan, and Space then runs it" {
  set_time_limit(2m)
  tab = open_round(:dawn).tab
  match each("click", "tap", "enter", "number") {
    "click" => tab.click(swan_button(3))
    "tap" => tab.tap(swan_button(3))
    "enter" => tab.press_in(swan_button(3), "enter")
    else => tab.press("3")
  }

  expect roster(tab) == ["1 Pip, 7 kg", "2 Alba, 8 kg", "3 Otto, 9 kg, in front"]
  expect tab.is_visible("Hold to run")
  hold_space(tab, 2s)
  expect remark(tab) == "Otto is off the water…" and tab.count(css(".next")) == 0
}

test "Enter still works the run button after a click on a swan" {
  tab = open_round(:dawn).tab
  tab.click(swan_button(3))
  tab.press("enter")
  expect remark(tab) == "Too short a run. Otto needs 36 m of lake to fly."
}

test "the latest swan that's called during a run is next, and Pip's button is disabled as he joins" {
  tab = open_round(:dawn, window: small_window).tab
  tab.focus(swan_button(1))
  run_pip(() => {
    tab.key_down("space")
    wait(1s)
    tab.press("2")
    tab.press("3")
    expect roster(tab) == ["1 Pip, 7 kg, in front", "2 Alba, 8 kg", "3 Otto, 9 kg, next"]
    expect tab.texts(css(".next")) == ["3 Otto 9 kg next"]
  })

  tab.key_up("space")
  wait(climb_time)
  expect remark(tab) == pip_joined
  joined: List<Text> = ["1 Pip, 7 kg, joined", "2 Alba, 8 kg", "3 Otto, 9 kg, in front"]
  expect roster(tab) == joined and tab.is_disabled(swan_button(1))

  // Neither his number nor his button does anything now, and the keys work though it had the focus.
  tab.press("1")
  tab.finger_down(css(".roster"), 20.0, 15.0)
  expect roster(tab) == joined and tab.is_visible("Hold to run")
  tab.finger_up()
  tab.press("2")
  tab.press("space")
  expect remark(tab) == "Too short a run. Alba needs 32 m of lake to fly."
}

test "a second finger calls a swan, and Pip runs on until the first one lifts" {
  tab = open_round(:dawn).tab
  tab.finger_down(css(".run"), 40.0, 20.0)
  wait(1s)
  tab.finger_down(swan_button(2), 20.0, 15.0, finger: 2)
  tab.finger_up(finger: 2)
  wait(1s)
  expect tab.is_visible("Let go to fly") and roster(tab)[1] == "2 Alba, 8 kg, next"
  tab.finger_up()
  expect remark(tab) == "Pip is off the water…"
}

test "a number with no swan does nothing, and nor does one with Ctrl" {
  tab = open_round(:dawn).tab
  for key in ["4", "0", "9", "ctrl+2"] { tab.press(key) }
  expect roster(tab) == dawn_opening and tab.is_visible("Hold to run")
}

test "nobody is called during a pause" {
  tab = open_round(:dawn).tab
  tab.press("escape")
  tab.press("2")
  tab.click("Resume")
  expect roster(tab) == dawn_opening
}

test "a call outlasts the pause that calls off a run" {
  tab = open_round(:dawn).tab
  tab.key_down("space")
  wait(1s)
  tab.press("3")
  tab.press("escape")
  tab.key_up("space")
  tab.press("2")
  tab.click("Resume")
  expect roster(tab) == ["1 Pip, 7 kg, in front", "2 Alba, 8 kg", "3 Otto, 9 kg, next"]
  wait(1s)
  expect roster(tab) == ["1 Pip, 7 kg", "2 Alba, 8 kg", "3 Otto, 9 kg, in front"]
}

test "starting over puts back the opening order, with nobody next" {
  tab = open_round(:dawn).tab
  tab.press("3")
  tab.key_down("space")
  tab.press("2")
  expect tab.count(css(".next")) == 1
  tab.press("r")
  expect roster(tab) == dawn_opening and figures(tab) == ["7", "100%", "1,000 km"]
}

test "a swan that can reach no open place says so, and can still be called" {
  set_time_limit(3m)
  player = open_round(:tarn, window: small_window)
  tab = player.tab
  for (number, place) in [(1, Place.low_1), (2, :low_2), (4, :low_3)] {
    expect tab.count(css(".roster em")) == 0
    tab.press("{number}")
    player.send(number, place)
  }

  tab.press("5")
  expect roster(tab)[2..]
    == ["3 Bruno, 13 kg, no gap", "4 Dot, 6 kg, joined", "5 Edda, 11 kg, in front"]
  tab.click(swan_button(3))
  expect tab.texts(css(".front")) == ["3 Bruno 13 kg no gap"]
}
