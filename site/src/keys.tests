import test_tabs { role, wait }
import ./player { start_playing }

with test_tabs

test "Esc pauses while the tooltip that names it is showing" {
  tab = start_playing()
  tab.resize(480, 270)
  tab.hover("Pause")
  wait(500ms)
  expect tab.is_visible(role(:tooltip))
  tab.press("escape")
  expect tab.is_visible(role(:dialog, "Paused"))
}
