import test_tabs
import ./player { open_menu }

test "the sound can be turned off, stays off after a reload, and comes back with M" with test_tabs {
  tab = open_menu()
  expect tab.attribute("Mute", "aria-pressed") == "false"
  tab.click("Mute")
  tab.reload()
  expect tab.attribute("Mute", "aria-pressed") == "true"
  tab.press("m")
  expect tab.attribute("Mute", "aria-pressed") == "false"
}
