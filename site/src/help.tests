import test_tabs { css, role, wait }
import ./player {
  figures, hold_space, open_climb, open_menu, open_round, pip_joined, remark, send_pip,
}

with test_tabs

test "a pause stops the flock, and the round goes on from the same moment" {
  tab = open_round(:dawn).tab
  wait(4s)
  tab.press("escape")
  wait(2s)
  expect tab.is_visible(role(:dialog, "Paused"))
  tab.press("space")
  expect tab.count(role(:dialog)) == 0 and tab.is_visible("Hold to run")
  send_pip(tab, waited: 4s)
  expect remark(tab) == pip_joined
}

test "leaving the tab during a run pauses the game and calls off the run" {
  tab = open_round(:dawn).tab
  tab.key_down("space")
  wait(2s)
  tab.hide()
  tab.show()
  tab.key_up("space")
  tab.click("Resume")
  expect remark(tab) == "The run was interrupted, so Pip goes back to the start."
}

test "Esc during a run calls it off, and the key that's still down doesn't resume or lift off" {
  tab = open_round(:dawn).tab
  tab.key_down("space")
  wait(2s)
  tab.press("escape")
  tab.key_repeat("space")
  tab.key_up("space")
  tab.click("Resume")
  expect remark(tab) == "The run was interrupted, so Pip goes back to the start."
  wait(2s)
  expect tab.texts(css(".run > *")) == ["Hold to run", "Pip, 7 kg, needs 28 m"]
}

test "a pause during a climb holds the swan in the air, and it then gets its gap" {
  tab = open_climb()
  if each(true, false) {
    tab.press("escape")
  } else {
    tab.hide()
    tab.show()
  }

  wait(2s)
  tab.click("Resume")
  expect remark(tab) == "Pip is off the water…"
  wait(900ms)
  expect remark(tab) == pip_joined
}

test "after a click on Pause and on Resume, Space runs a swan and doesn't pause again" {
  tab = open_round(:dawn).tab
  tab.click("Pause")
  tab.click("Resume")
  hold_space(tab, 2s)
  expect remark(tab) == "Pip is off the water…" and tab.count(role(:dialog)) == 0
}

test "starting over in the middle of a run forgets the run" {
  tab = open_round(:dawn).tab
  tab.key_down("space")
  wait(2s)
  (pauses, uses_key) = each((false, true), (true, true), (true, false))
  if pauses { tab.click("Pause") }
  if uses_key { tab.press("r") } else { tab.click("Start over") }

  tab.key_up("space")
  expect tab.is_visible("Hold to run") and tab.count(role(:dialog)) == 0
}

test "a round can be given up for the menu, which saves no record" {
  tab = open_round(:dawn).tab
  tab.click("Pause")
  tab.click("All lakes")
  expect tab.texts(css(".lake-dawn small")) == ["3 swans"] and tab.count(role(:dialog)) == 0
}

test "the rules can be read before playing" {
  tab = open_menu()
  tab.click("How to play")
  expect tab.count(css("dialog li")) == 8
  for figure in [
    "within 1.5 m of",
    "Each clean join adds 10 km",
    "40% behind one bird, and up to 70%",
    "Each lap takes 10 km",
  ] {
    expect tab.has_text(css("dialog"), figure)
  }

  expect tab.has_text(css("dialog"), "Call any swan.")
    and tab.has_text(css("dialog"), "crossed out")
  tab.press("escape")
  tab.click("Play Dawn Mere")
  expect figures(tab) == ["7", "100%", "1,000 km"]
}
